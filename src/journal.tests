import codec
import ./older_journals { lacks_plan }
import ./samples

// Root's run of `a/1>one z/1>z/2`, in which both folders had an ACL.
const version_1 = "83f6096146a2f7a2030507610ab8151a07409803021abb40980605a6023016df300041610141"
  + "3100436f6e6500417a044131044132a3030507cddb2afa1a044098847c0c8a3e354165c919ed01000001001a0540"
  + "98847c0c8a3e354165c919ed0119ea0319e90300011a064098847c0c8a3e354165c919ed0119ea0319e90300048e"
  + "635e78"

test "a journal of version 1 is read, and an ACL is unknown where its folder may be gone" {
  journal = decode(codec.from_hex(version_1) else panic("not hex")) else panic("refused")
  paths = journal.tree() else panic("no tree")
  expect journal.items.map(item => "{paths.path(Place(item.from))}>{paths.path(Place(item.to))}")
    == ["a/1>one", "z/1>z/2"]
  expect journal.folders.map(folder => (paths.path(Place(folder.place)), folder.access)) == [
    ("", Access { mode: 0o755, user: 0, group: 0, acl: :absent }),
    ("a", Access { mode: 0o755, user: 1002, group: 1001, acl: :unknown }),
    ("z", Access { mode: 0o755, user: 1002, group: 1001, acl: :absent }),
  ]
}

// A run of `a/1>one`, from before items had stamps.
const unstamped = "840000f6096146a2f702a1030507610ab8151a8440980302a3023016df3000416101413100436f6e"
  + "65a20405075645cddb2afa1a8140981f8331202ec60cf918847c0c8a3e3541696719ed010000c02e"
  + "e7001a8240981f8331202ec60cf918847c0c8a3e3541696719ed010000c02ee7014542e613"

test "a journal with no stamps is read" {
  journal = decode(codec.from_hex(unstamped) else panic("not hex")) else panic("refused")
  expect journal.items.map(item => (item.from, item.to, item.stamp is none)) == [(2, 3, true)]
}

// A run of `a/1>new/one`, from before --keep-access.
const before_keep_access = "840000f6096146a2f702a1040507610ac60db8151a3640980482cd8487ab001b0bb293"
  + "6502a4023016df3000416101413100436e657703436f6e65a20405075645cddb2afa1a1140981fc6e0aaf26914f9"
  + "18847c0c8a3e3541696719ed010000c02ee7001a2140981fc6e0aaf26914f918847c0c8a3e3541696719ed010000"
  + "c02ee701f1f597ff"

test "a journal from before --keep-access is read, and chooses nothing for new folders" {
  journal = decode(codec.from_hex(before_keep_access) else panic("not hex")) else panic("refused")
  expect (journal.items.size, journal.folders.size) == (1, 2) and journal.new_folders == []
}

test "a journal makes no sense if a new folder isn't one of its paths" {
  access = Access { mode: 0o700, user: 0, group: 0, acl: :absent }
  new_folders: List<SavedNewFolder> = [SavedNewFolder { place: 1, access }]
  expect Journal { paths: [], items: [], folders: [], new_folders }.tree() is none
}

test "a journal from before the plan was saved is known for an older one" {
  for saved in [version_1, unstamped, before_keep_access] {
    expect lacks_plan(decode(codec.from_hex(saved) else panic("not hex")) else panic("refused"))
  }
}

test "a journal has where each folder was to end, and each temporary name" {
  laid_out = samples.layout_of("a/1>b/1 a/2>b/2 gone/3>3 x>y y>x")
  journal = Journal.of(laid_out, Plan.new(laid_out), table_file: none, record: none)
  paths = journal.tree() else panic("no tree")
  expect journal.partners.map(pair => (paths.path(Place(pair.from)), paths.path(Place(pair.to))))
    == [("", ""), ("a", "b")]
  expect journal.parkings.map(parking => (paths.path(Place(parking.place)), parking.name))
    == [("x", ".regroup-parked-1")]
  expect not lacks_plan(journal)
}

// The rule for which permissions a path has if it ends as a folder.
//
// A path with a requirement ends with just those permissions. The exception is the path's own
// folder, which keeps any change that someone has made to it during a stop. A path with no
// requirement gets those of the folder that moves there whole, or else the default ones.
import ./access { Access, Operator, private_mode }
import ./direction { Direction }
import ./tree { Place }

pub data Requirement { access: Access, source: Source }

pub type Source =
  // The path had a folder with these permissions before the run, which is its own. A removed one
  // has no inode once that's known to be another's.
  | old_folder(inode: Int?, created: Int?)
  // The path is new, and --keep-access chose them for it.
  | keep_access
  // The path is new, and they're the lock of a folder that `apply` was to move there whole.
  | brought_lock
  // The same, but a resume has found a new folder at the path, and takes that for its own.
  | adopted_folder(inode: Int)

pub type Requirements = Map<Place, Requirement>

fn Requirement.own_inode(self) -> Int? {
  match @source {
    :old_folder(inode, _) => inode
    :adopted_folder(inode) => inode
    :keep_access | :brought_lock => none
  }
}

// Whether the folder with this inode is the path's own.
pub fn Requirement.is_own(self, inode: Int?) -> Bool { inode is not none and inode == @own_inode() }

// The path of each folder that's a path's own, by the folder's inode.
pub fn own_paths(requirements: Requirements) -> Map<Int, Place> {
  Map.of_pairs(requirements.filter_map((place, required) => (try required.own_inode(), place)))
}

// When the old folder was created, if there was one and the disk keeps such times.
pub fn Requirement.created(self) -> Int? {
  if @source is :old_folder(_, created) { created } else { none }
}

// Whether a folder from elsewhere may take this path.
pub fn Requirement.accepts(self, inode: Int?, access: Access) -> Bool {
  // Only a journal of version 1 leaves an ACL unknown (see `older_journals`).
  if @access.acl is :unknown { return @is_own(inode) and access.is_like(@access) }
  access == @access
}

// Whether the folder that's at this path is neither its own nor has the permissions for it.
pub fn Requirement.is_unmet_by(self, inode: Int?, access: Access) -> Bool {
  not @is_own(inode) and access != @access
}

// Whether the folder at this path has to stay, since this user couldn't make the one that belongs
// there. A lock that can't be given holds nothing in place, as the folder is left private instead.
pub fn Requirement.pins(self, operator: Operator) -> Bool {
  match @source {
    :old_folder(_, _) | :keep_access => not operator.can_remake(@access)
    :brought_lock | :adopted_folder(_) => false
  }
}

// Whether a folder that doesn't meet it may stand in at this path, and be given the permissions
// later. One with another lock can't wait for a brought one, since a later resume would adopt it.
pub fn Requirement.allows_stand_in(self, access: Access, operator: Operator) -> Bool {
  operator.can_remake(access) and operator.can_remake(@access) and match @source {
    :old_folder(_, _) | :keep_access => true
    :brought_lock | :adopted_folder(_) => access.is_open()
  }
}

// What a stand-in has while files move. It's private, since it may let in people whom the required
// permissions shut out, and hold files that they would show. One that stands in for a brought lock
// is open to all, so it can have that lock at once.
pub fn Requirement.for_stand_in(self, access: Access, operator: Operator) -> Access {
  match @source {
    :old_folder(_, _) | :keep_access => Access { ..access, mode: private_mode, user: operator.user }
    :brought_lock | :adopted_folder(_) => @access
  }
}

// The folder that's at a path after a recovery's last operation.
pub type Occupant = old_folder | adopted(Access) | other(Access)

// What the recovery then does about it.
pub type Ending = leave | leave_and_warn(Text) | give_access | stop

pub fn Requirement.ending(
  self,
  occupant: Occupant,
  direction: Direction,
  operator: Operator,
) -> Ending {
  match occupant {
    :old_folder => :leave
    :adopted(now) if now.is_open() => :leave_and_warn(left_open)
    :adopted(now) if @is_left_private(now) => :leave_and_warn(left_private)
    :adopted(_) => :leave
    :other(now) if now == @access => :leave
    :other(_) if operator.can_remake(@access) => :give_access
    :other(_) => if @excuse(direction) is some(warning) { :leave_and_warn(warning) } else { :stop }
  }
}

const left_open = "was there already, so it's left open to all and not given its lock"
const left_private = "couldn't be given its lock, so it's left private"

// Whether a folder is as an earlier resume leaves one that it can't give the owner, group or ACL.
fn Requirement.is_left_private(self, now: Access) -> Bool {
  (now.mode & 0o777) == private_mode and Access { ..now, mode: @access.mode } != @access
}

// The warning with which a user who can't give these permissions leaves the folder private. Returns
// none if a resume has to leave the job to a user who can, though nobody can give an ACL.
pub fn Requirement.excuse(self, direction: Direction) -> Text? {
  match @source {
    :old_folder(_, _) | :keep_access if direction is :onward and @access.acl is :absent => none
    :old_folder(_, _) | :keep_access => "couldn't be given its old permissions"
    :brought_lock | :adopted_folder(_) => left_private
  }
}

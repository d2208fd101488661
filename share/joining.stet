// Whether people can create their own accounts. If not, staff have to invite each of them.
pub const anyone_may_join = false

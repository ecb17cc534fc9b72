// Whether people can create their own accounts. If not, staff have to invite each of them.
// With a second account, a trainee could collect the examples, and then pass with none.
pub const anyone_may_join = false

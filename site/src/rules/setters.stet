// The few people who make the changes, where the stations don't each have a crew. Setters count
// from 0 in the code, as stations do, and from 1 on the page.

pub const most_setters = 20

pub type SetterCount = Int where 1 <= it <= most_setters, "must be from 1 to 20, or blank"

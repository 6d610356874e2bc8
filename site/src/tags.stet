// Who gets which tag. No two stops of a route have the same one, and that does two jobs. A tag
// picks its point's place inside its pixel, so that no three are ever in line (sheet.stet). It also
// stays with its point from one edit to the next, so the planner's lists go by tag.
//
// The ends come first, and then the sites in the order of their ranks. Steering's posts come last.
// A change here would move the points, and so change everyone's kept line and saved files.
import ./sheet
import ./sites

// There's one for each unit across a pixel.
pub const count = sheet.units_per_pixel

pub const mouth = 0
pub const exit = 1
pub const first_site = 2

pub const most_posts = 64
pub const first_post = count - most_posts

expect first_site + sites.count <= first_post

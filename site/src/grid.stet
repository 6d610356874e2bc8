// The sheet, cut into equal parts, with one for each page.

pub const most_across = 4

pub type PagesAcross = Int where 1 <= it <= most_across

// There are as many pages down as across.
pub data Grid { across: PagesAcross }

pub fn Grid.page_count(self) -> Int { @across * @across }

import extra/data_table { Query }

// These tables are short, and are printed or typed in, so each draws all its rows on one page.
pub const all_rows = Query { page_size: 0xffff_ffff }

import extra/data_table { Query }

// A sheet is printed whole, so its tables keep all their rows on one page.
pub const one_page = Query { page_size: 1_000_000 }

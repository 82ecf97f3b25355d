// What a file of landings has to be like.
pub const headings: List<Text> = ["Note", "Date", "Registration", "Species", "Kilograms"]
pub const max_rows = 5_000

// The sample shops, each a list of files, and the changes that tests make to them.
import server/scenarios { read_file, write_file }

// One dish is only on the menu on Saturday, and another never is. These files are in a folder, with
// new prices beside it.
pub const weekend_shop: [(Str, [u8])] = [
  ("dear.csv", "ingredient,pack,price\nLamb,1 kg,15"),
  ("shop/menu.csv", "dish,price,grill_seconds\nShish,9,300\nWrap,6,90\nSalad,4,0\nQuail,12,600"),
  ("shop/prices.csv", "ingredient,pack,price\nLamb,1 kg,10\nPita,10,2\nSalad,1,1\nQuail,1,3"),
  (
    "shop/recipes.csv",
    "recipe,makes,ingredient,amount\nShish,,lamb,250 g\nWrap,,shish,1/2\nWrap,,pita,1",
  ),
  ("shop/available.csv", "dish,from,to,weekdays\nShish,,,Sat\nWrap,,,\nSalad,,,"),
  (
    "shop/sales.csv",
    "date,dish,plates\n2026-11-06,Wrap,25\n2026-11-07,Wrap,35\n2026-11-07,Shish,20\n2026-11-07,Salad,3",
  ),
]

// Two days of two dishes that are always on the menu.
pub const two_dishes: [(Str, [u8])] = [
  ("menu.csv", "dish,price,grill_seconds\nShish,9.00,300\nWrap,6.00,120\n"),
  ("prices.csv", "ingredient,pack,price\nLamb,1 kg,12.00\nBread,10,2.00\n"),
  (
    "recipes.csv",
    "recipe,makes,ingredient,amount\nShish,,Lamb,200 g\nWrap,,Lamb,100 g\nWrap,,Bread,1\n",
  ),
  ("available.csv", "dish,from,to,weekdays\nShish,,,\nWrap,,,\n"),
  (
    "sales.csv",
    "date,dish,plates\n2027-01-04,Shish,10\n2027-01-04,Wrap,20\n2027-01-05,Shish,10\n2027-01-05,Wrap,20\n",
  ),
]

// The same, with two drinks, a column of sections and new prices. The sections are typed unevenly.
pub const four_dishes: [(Str, [u8])] = [
  (
    "menu.csv",
    "dish,price,grill_seconds,section\nShish,9.00,300,Grill\nCola,1.50,0,Drinks\nWrap,6.00,120, GRILL\nAyran,2.00,0,drinks\n",
  ),
  (
    "prices.csv",
    "ingredient,pack,price\nLamb,1 kg,12.00\nBread,10,2.00\nCola,24,12.00\nAyran,10,6.00\n",
  ),
  (
    "recipes.csv",
    "recipe,makes,ingredient,amount\nShish,,Lamb,200 g\nWrap,,Lamb,100 g\nWrap,,Bread,1\n",
  ),
  ("available.csv", "dish,from,to,weekdays\nShish,,,\nWrap,,,\nCola,,,\nAyran,,,\n"),
  ("sales.csv", four_dishes_sales),
  ("new.csv", "ingredient,pack,price\nLamb,1 kg,20.00\nCola,24,9.60\n"),
]

const four_dishes_sales: Text = "date,dish,plates\n{sales_on("2027-01-04")}{sales_on("2027-01-05")}"

// Returns the rows of a day's usual sales of the four dishes.
pub fn sales_on(day: Str) -> Text {
  "{day},Shish,10\n{day},Wrap,20\n{day},Cola,60\n{day},Ayran,20\n"
}

// The shop that README.md uses.
pub const example = embed "../../example/"

pub fn text_of(path: Str) -> Text { read_file(path) else panic("the shop has that file") }

pub fn write_recipes(rows: [Text]) {
  write_file("recipes.csv", "recipe,makes,ingredient,amount\n{rows.join("\n")}\n")
}

pub fn write_sales(rows: Str) { write_file("sales.csv", "date,dish,plates\n{rows}\n") }

pub fn add_rows(path: Str, rows: Str) { write_file(path, "{text_of(path)}{rows}") }

// Changes the first place where a file has these words.
pub fn retype(path: Str, words: Str, typed: Str) {
  text = text_of(path)
  (before, some(after)) = text.cut_text(words) else panic("the file has those words")
  write_file(path, "{before}{typed}{after}")
}

// Changes a name in every file of `two_dishes` or `four_dishes`.
pub fn rename(name: Str, typed: Str) {
  for (path, _) in four_dishes {
    if read_file(path) is some(text) { write_file(path, text.replace(name, typed)) }
  }
}

// Adds a meal deal to `four_dishes`. It's made of other sections' dishes, and is on the menu for
// one day of three.
pub fn add_meal_deal() {
  retype("menu.csv", "section", "Category")
  retype("menu.csv", "9.00", "9.10")
  add_rows("menu.csv", "Meal deal,7.00,120,Deals\n")
  add_rows("recipes.csv", "Meal deal,,Wrap,1\nMeal deal,,Cola,1\n")
  add_rows("available.csv", "Meal deal,,,Sat\n")
  saturday = sales_on("2027-01-09").replace("Shish,10", "Shish,11").replace("Cola,60", "Cola,61")
  write_sales("{sales_on("2027-01-07")}{sales_on("2027-01-08")}{saturday}2027-01-09,Meal deal,10")
}

// Adds two sections to `four_dishes`. No sweet is sold, and the sutlac and the rice have no day on
// the menu.
pub fn add_sweets_and_sides() {
  add_rows(
    "menu.csv",
    "Baklava,4.00,0,Sweets\nSutlac,3.50,0,Sweets\nChips,2.80,0,Sides\nRice,2.50,0,Sides\n",
  )
  add_rows("prices.csv", "Baklava,1,1.40\nSutlac,1,0.90\nChips,1,0.40\nRice,1,0.30\n")
  add_rows("available.csv", "Baklava,,,\nChips,,,\nRice,2027-02-01,,\n")
  add_rows("sales.csv", "2027-01-04,Chips,25\n2027-01-05,Baklava,0\n")
}

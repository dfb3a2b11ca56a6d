// What the tests expect a run of the command to give.
import server/scenarios { CommandResult }

pub fn printed(lines: Str) -> CommandResult { CommandResult { stdout: "{lines}\n" } }

pub fn stopped(exit_code: u8, message: Str) -> CommandResult {
  CommandResult { exit_code, stderr: "menu-bubbles: {message}\n" }
}

// A column is as wide as its widest cell, so a test whose table has other widths types its own
// headings.
pub const headings = """
  Dish   Quarter    Price  Cost   Profit  Days  Sales  Profit  Grill min   Profit a
                                 a plate        a day   a day      a day  grill min
  """

pub const new_price_headings = """
  Dish   Quarter    Price  Cost   Profit  Days  Sales  Profit  Grill min   Profit a  New profit  Moves to
                                 a plate        a day   a day      a day  grill min     a plate
  """

pub const new_price_headings_for_pounds = """
  Dish   Quarter    Price   Cost   Profit  Days  Sales  Profit  Grill min   Profit a  New profit  Moves to
                                  a plate        a day   a day      a day  grill min     a plate
  """

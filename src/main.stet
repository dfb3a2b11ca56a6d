// The command. Only this file reads or writes anything.
import cli
import io
import system
import ./chart
import ./figures
import ./money { Coin, Currency }
import ./review { NewPrices, Sheets }
import ./rise { Rise }
import ./sheet { Sheet }

// Shows which dishes earn their place on the grill. FOLDER holds menu.csv, recipes.csv, prices.csv,
// sales.csv and available.csv.
data Options {
  folder: cli.File,
  new_prices: cli.File?,  // show what these ingredient prices would do
  rise: Rise?,            // show what a rise in every cost would do, or a fall if it's negative
  by: Text?,              // judge each section apart, by this column of the menu
  only: Text?,            // show just this section
  table: Bool,            // give the figures as text instead of the SVG chart
  out: cli.File?,         // save to this file instead of printing
  currency: Text = "",    // the symbol to put before amounts
  coin: Coin = 0.01,      // the smallest coin
}
  where only is none or by is not none, "--only needs --by",
    rise is none or new_prices is none, "--rise can't be given with --new-prices"

Options is cli.Cli {
  folder as "FOLDER",
  new_prices as "--new-prices FILE",
  rise as "--rise PERCENT",
  by as "--by COLUMN",
  only as "--only NAME",
  out as "-o --out FILE",
  currency as "--currency SYMBOL",
  coin as "--coin AMOUNT"
}

data OutIsInput { file: Text }

fn read_sheet(path: Path, name: Str, out: Path?) -> Sheet {
  text = io.read_text(path)
  if out is some(target) and io.is_same_file(path, target) { fail OutIsInput { file: name } }
  Sheet { file: name, text }
}

fn read_sheets(options: Options) -> Sheets {
  folder = options.folder.path()
  out = options.out?.path()
  Sheets {
    menu: read_sheet("{folder}/menu.csv", "menu.csv", out),
    recipes: read_sheet("{folder}/recipes.csv", "recipes.csv", out),
    prices: read_sheet("{folder}/prices.csv", "prices.csv", out),
    sales: read_sheet("{folder}/sales.csv", "sales.csv", out),
    available: read_sheet("{folder}/available.csv", "available.csv", out),
  }
}

fn read_new_prices(options: Options) -> NewPrices {
  if options.new_prices is some(file) {
    return :listed(read_sheet(file.path(), file.text(), options.out?.path()))
  }

  if options.rise is some(tried) { :risen(tried) } else { :unchanged }
}

fn stop(exit_code: u8, message: Str) -> u8 {
  io.report(exit_code, "menu-bubbles: {system.unquoted_line(message)}")
}

fn main() -> u8 {
  // After a mistake in a file, nothing is printed or saved, and the exit code says so.
  claim before io.save_or_print(_, _) { review.of returned _ }
  claim never uses files except [read_sheet, io.save_or_print]
  claim never uses Stdout except [cli.read, cli.report, io.save_or_print]
  claim if review.of failed _ { result == 1 }

  options = cli.read<Options>("menu-bubbles", reject_repeats: true) catch e { return cli.report(e) }
  (sheets, new_prices) = (read_sheets(options), read_new_prices(options)) catch e {
    return match e {
      io.Error(reason) => stop(2, "{reason}")
      OutIsInput(clash) => stop(2, "--out would overwrite {clash.file}")
    }
  }

  currency = Currency { symbol: options.currency, coin: options.coin }
  var reviewed = review.of(sheets, currency, options.by, new_prices) catch mistake {
    return stop(1, mistake.message)
  }

  if options.only is some(name) {
    reviewed.keep_only(name) catch e {
      return stop(
        2,
        "--only: there's no section called {name}. The sections are: {e.sections.join(", ")}",
      )
    }
  }

  output = if options.table { figures.as_text(reviewed) } else { chart.as_svg(reviewed) }
  io.save_or_print(options.out?.path(), add => add(output)) catch e { return stop(3, "{e}") }

  0
}

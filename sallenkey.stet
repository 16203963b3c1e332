// Finds resistors and capacitors that can be bought for a unity-gain Sallen-Key low-pass filter.

must only panic explicitly

import io
import system

import ./src/design { Design, Request }
import ./src/search { Canceled, all_qualify }
import ./src/series { Component, Flaw, Series, Value }
import ./src/shortlist { is_best_first }

// Why the tables couldn't be loaded.
pub type LoadError =
  // No file was named for this kind of component.
  | no_tables(Component)
  // The file couldn't be read as UTF-8 text.
  | unreadable(path: Text, reason: system.FsError)
  // The file isn't a series table.
  | malformed(path: Text, flaw: Flaw)

LoadError is Shown {
  fn text(self) -> Text {
    match self {
      :no_tables(component) => "no {component.name} table was named"
      :unreadable(path, reason) => "{io.Error { path, reason }.unquoted()}"
      :malformed(path, flaw) => "{path}: {flaw}"
    }
  }
}

// The values that can be bought. A catalog never changes, so several threads may search it at once.
pub type Catalog { resistors: Series, capacitors: Series }

// Reads series tables. Each kind of component may take any value that one of its files lists.
export fn Catalog.load(resistor_paths: [Text], capacitor_paths: [Text]) waits -> Catalog
    fails LoadError {
  Catalog {
    resistors: load_values(resistor_paths, :resistor),
    capacitors: load_values(capacitor_paths, :capacitor),
  }
}

// Returns the resistances that were loaded, in ascending order with no repeats.
export fn Catalog.resistors_milliohms(self) -> List<Value> { @resistors }

// Returns the capacitances that were loaded, in ascending order with no repeats.
export fn Catalog.capacitors_femtofarads(self) -> List<Value> { @capacitors }

// Returns the best designs that meet the request, with the smallest combined error first. The list
// is empty if there are none.
export fn Catalog.search(self, request: Request) waits -> List<Design> fails Canceled {
  claim if succeeds { all_qualify(result, @resistors, @capacitors, request) }
  claim if succeeds { is_best_first(result) and result.size <= request.max_results }

  search.best_designs(@resistors, @capacitors, request)
}

fn load_values(paths: [Text], component: Component) -> Series fails LoadError {
  if paths.is_empty() { fail :no_tables(component) }

  var values = List<Value>()
  for path in paths {
    text = io.read_text(system.any_path(path)) catch e { fail :unreadable(path, e.reason) }
    values.append(series.parse(text, component) catch flaw { fail :malformed(path, flaw) })
  }

  series.in_order(values)
}

// Finds resistors and capacitors that can be bought for unity-gain Sallen-Key filters.

must only panic explicitly

import io
import system

import ./src/answer { are_the_best, leads_with_the_best }
import ./src/cancel { Canceled, may_go_on }
import ./src/circuit { Response, Setup, Source, high_pass, low_pass }
import ./src/design { Design, Request }
import ./src/filter { Filter, FilterRequest, are_figures_of, are_stages_for, is_unmet }
import ./src/search
import ./src/series { Component, Flaw, Series, Value, is_table, lists }

// Why the tables couldn't be loaded.
pub type LoadError =
  // No file was named for this kind of component.
  | no_tables(Component)
  // The file couldn't be read as UTF-8 text.
  | unreadable(path: Text, reason: system.FsError)
  // The file isn't a series table.
  | malformed(path: Text, flaw: Flaw)

LoadError is Shown {
  fn text(self) -> Text {
    match self {
      :no_tables(component) => "no {component.name} table was named"
      :unreadable(path, reason) => "{io.Error { path, reason }.unquoted()}"
      :malformed(path, flaw) => "{path}: {flaw}"
    }
  }
}

// The values that can be bought. A catalog never changes, so several threads may search it at once.
pub type Catalog { resistors: Series, capacitors: Series }

// Whether a read of one of these files gave a text that lists the value.
spec fn was_listed(value: Value, paths: [Text], component: Component) -> Bool {
  any io.read_text(from, _) returned text {
    lists(text, component, value) and any path in paths { from == system.any_path(path) }
  }
}

// Whether a read of this file gave a table, all of whose values are among these.
spec fn was_loaded(path: Text, values: [Value], component: Component) -> Bool {
  any io.read_text(from, _) returned text {
    from == system.any_path(path) and is_table(text, component) and every value: Value {
      if lists(text, component, value) { values.has(value) }
    }
  }
}

// Whether these are the values that the files listed, with none added and none left out.
spec fn came_from(values: [Value], paths: [Text], component: Component) -> Bool {
  (every value in values { was_listed(value, paths, component) })
    and every path in paths { was_loaded(path, values, component) }
}

// Whether no file was named, or one of them gave a text that isn't a table.
spec fn lacks_a_table(paths: [Text], component: Component) -> Bool {
  paths.is_empty() or any io.read_text(from, _) returned text {
    not is_table(text, component) and any path in paths { from == system.any_path(path) }
  }
}

// Reads series tables. Each kind of component may take any value that one of its files lists.
export fn Catalog.load(resistor_paths: [Text], capacitor_paths: [Text]) waits -> Catalog
    fails LoadError {
  // Each kind of component has just the values that its own files listed.
  claim if succeeds { came_from(result.resistors, resistor_paths, :resistor) }
  claim if succeeds { came_from(result.capacitors, capacitor_paths, :capacitor) }

  // Good tables that can be read always load.
  claim succeeds
    or io.read_text failed _
    or lacks_a_table(resistor_paths, :resistor)
    or lacks_a_table(capacitor_paths, :capacitor)
  claim never uses files except [files.read]

  Catalog {
    resistors: load_values(resistor_paths, :resistor),
    capacitors: load_values(capacitor_paths, :capacitor),
  }
}

// Returns the resistances that were loaded, in ascending order with no repeats.
export fn Catalog.resistors_milliohms(self) -> List<Value> { @resistors }

// Returns the capacitances that were loaded, in ascending order with no repeats.
export fn Catalog.capacitors_femtofarads(self) -> List<Value> { @capacitors }

// Returns the best low-pass designs that meet the request, with the smallest combined error first.
// The list is empty if there are none.
export fn Catalog.search(self, request: Request) waits -> List<Design> fails Canceled {
  claim if succeeds {
    are_the_best(result, @resistors, @capacitors, request, low_pass)
  }

  // I'm never told that there's no design when there is one, or shown a worse one first.
  claim if succeeds {
    leads_with_the_best(result, @resistors, @capacitors, request, low_pass)
  }

  // A search only fails if it's canceled.
  claim succeeds or may_go_on returned false

  search.best_designs(@resistors, @capacitors, request, low_pass)
}

// Returns the best high-pass designs, as `search` does for low-pass.
export fn Catalog.search_high_pass(self, request: Request) waits -> List<Design> fails Canceled {
  claim if succeeds {
    are_the_best(result, @resistors, @capacitors, request, high_pass)
  }

  claim if succeeds {
    leads_with_the_best(result, @resistors, @capacitors, request, high_pass)
  }

  claim succeeds or may_go_on returned false

  search.best_designs(@resistors, @capacitors, request, high_pass)
}

// Returns the best designs for a stage whose source has this resistance, in series with R1. At 0,
// they're those of `search` or `search_high_pass`.
export fn Catalog.search_with_source(
  self,
  request: Request,
  response: Response,
  source_milliohms: Source,
) waits -> List<Design> fails Canceled {
  require response is :low_pass or source_milliohms == 0,
    "high-pass doesn't take a source resistance, so it must be 0"

  spec setup = Setup { response, source: source_milliohms }

  claim if succeeds {
    are_the_best(result, @resistors, @capacitors, request, setup)
  }

  claim if succeeds {
    leads_with_the_best(result, @resistors, @capacitors, request, setup)
  }

  claim succeeds or may_go_on returned false

  source = source_milliohms
  search.best_designs(@resistors, @capacitors, request, Setup { response, source })
}

// Returns the stages of a whole filter, each with its targets and the best parts for them, and
// the figures of the filter that's built from each stage's first design.
export fn Catalog.search_filter(self, request: FilterRequest) waits -> Filter fails Canceled {
  spec ideal = request.family.sections(request.order)
  spec setup = Setup { response: request.response, source: 0 }

  claim if succeeds {
    are_stages_for(result.stages, ideal, @resistors, @capacitors, request, setup)
  }

  // I'm given figures just when I can build the filter, and they're those of what I'd build.
  claim if succeeds {
    (result.figures is none) == any stage in result.stages { is_unmet(stage) }
  }

  claim if succeeds and result.figures is some(figures) {
    are_figures_of(figures, result.stages, ideal, request)
  }

  claim succeeds or may_go_on returned false

  filter.best_filter(@resistors, @capacitors, request, Setup.with_perfect_source(request.response))
}

// Returns a whole filter as `search_filter` does, for a source that has this resistance. It drives
// only the first stage, and the gains are measured from its open-circuit voltage.
export fn Catalog.search_filter_with_source(
  self,
  request: FilterRequest,
  source_milliohms: Source,
) waits -> Filter fails Canceled {
  require request.response is :low_pass or source_milliohms == 0,
    "high-pass doesn't take a source resistance, so it must be 0"

  spec ideal = request.family.sections(request.order)
  spec setup = Setup { response: request.response, source: source_milliohms }

  claim if succeeds {
    are_stages_for(result.stages, ideal, @resistors, @capacitors, request, setup)
  }

  // I'm given figures just when I can build the filter, and they're those of what I'd build.
  claim if succeeds {
    (result.figures is none) == any stage in result.stages { is_unmet(stage) }
  }

  claim if succeeds and result.figures is some(figures) {
    are_figures_of(figures, result.stages, ideal, request)
  }

  claim succeeds or may_go_on returned false

  (response, source) = (request.response, source_milliohms)
  filter.best_filter(@resistors, @capacitors, request, Setup { response, source })
}

fn load_values(paths: [Text], component: Component) -> Series fails LoadError {
  claim if succeeds { came_from(result, paths, component) }
  claim succeeds or io.read_text failed _ or lacks_a_table(paths, component)

  if paths.is_empty() { fail :no_tables(component) }

  var values = List<Value>()
  for at, path in paths {
    invariant every value in values { was_listed(value, paths, component) }
    invariant every i in 0..at { was_loaded(paths[i], values, component) }

    text = io.read_text(system.any_path(path)) catch e { fail :unreadable(path, e.reason) }
    values.append(series.parse(text, component) catch flaw { fail :malformed(path, flaw) })
  }

  series.in_order(values)
}

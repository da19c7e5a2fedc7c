// The routes for parts, and for the modules that are made of them.
import error
import json { Json }
import time { Date }
import server/http { Request, Response, SignedIn }
import server/verbs { Verbs }
import ./access
import ./factory { Code, Module, Part, PerModule, Stock, Terms }
import ./inputs
import ./listing { Entry, Listing, PageQuery }

const max_parts_in_module = 200

pub fn add_routes(edit router: http.Router<Text>) {
  router.read("GET /parts", list_parts)
  router.write("PUT /parts/:part", put_terms)
  router.write("PUT /parts/:part/stock", count_stock)
  router.read("GET /parts/:part/projection", project)
  router.read("GET /modules", list_modules)
  router.write("PUT /modules/:module", add_module)
}

fn list_parts(caller: SignedIn<Text>, request: Request, query: PageQuery) -> Listing<Entry<Part>> {
  access.read(request, caller, state => listing.page_of(state.parts, query))
}

// The stock has a route of its own, so that a new price can't bring an old count back with it.
fn put_terms(caller: SignedIn<Text>, request: Request, part: Code, terms: Terms) -> Response {
  access.write(request, caller, :buy, (state, _) => {
    saved = if state.parts.get(part) is some(known) {
      Part { ..known, terms }
    } else {
      Part { terms }
    }

    state.parts.put(part, saved)
    http.json_of(200, listing.entry(part, saved))
  })
}

data Count is Json { stock: Stock }

fn count_stock(caller: SignedIn<Text>, request: Request, part: Code, count: Count) -> Response {
  access.write(request, caller, :buy, (state, _) => {
    counted = Part { ..error.found(state.parts.get(part)), stock: count.stock }
    state.parts.put(part, counted)
    http.json_of(200, listing.entry(part, counted))
  })
}

data Level is Json { batch: Text, date: Date, stock: Int }
data Projection is Json { stock: Int, after: List<Level> }

fn project(caller: SignedIn<Text>, request: Request, part: Code) -> Projection {
  access.read(request, caller, state => {
    var projection = Projection { stock: error.found(state.parts.get(part)).stock, after: [] }
    plan = state.plan()
    for at, stock in plan.project(part) {
      planned = plan.batches[at]
      projection.after.push(Level { batch: planned.code, date: planned.batch.date, stock })
    }

    projection
  })
}

fn list_modules(
  caller: SignedIn<Text>,
  request: Request,
  query: PageQuery,
) -> Listing<Entry<Module>> {
  access.read(request, caller, state => listing.page_of(state.modules, query))
}

data NewModule is Json { parts: Map<Code, PerModule> }

fn add_module(caller: SignedIn<Text>, request: Request, module: Code, new: NewModule) -> Response {
  design = Module { parts: Frozen.of(new.parts) }
  access.write(request, caller, :design, (state, _) => {
    if not (1 <= design.parts.size <= max_parts_in_module) {
      fail error.with_field(
        error.bad_request("must have 1 to {max_parts_in_module} parts"),
        "parts",
      )
    }

    for part, _ in design.parts { inputs.check_part(state, part, field: "parts.{part}") }
    if not state.modules.has(module) { state.modules.insert(module, design) }
    if state.modules.get(module) != design {
      fail error.conflict("a module's parts change only by a changeover", code: "needs_changeover")
    }

    http.json_of(200, listing.entry(module, design))
  })
}

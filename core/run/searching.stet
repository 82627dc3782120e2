// The runs that search for flags. flags.stet says which is used when.

part of run

// Runs the whole plan again with no limits, and finds everyone who would get an offer.
internal fn replay(request: Request, take tracker: StopTracker) -> Run {
  claim never panics except [out_of_steps]
  claim identical(result.request, request) and result.ignores_limits()
  claim every name: Text {
    if is_sure_to_be_tried(request.situation, name) { result.has_found(name) }
  }

  run = run_from_the_start(request, Search { finds: Map(), tracker })
  proof nobody_is_left_out(run)
  run
}

// Finds whoever had too little time, and then takes up each visit where it was stopped. The clock
// is past the cutoff that stopped the visit, so each new hop inherits that one.
internal fn Run.resume(edit self, take tracker: StopTracker?) {
  proved require @is_played()

  claim never panics except [out_of_steps]
  claim identical(@history, old @history) and @ignores_limits()
  claim every name: Text {
    if is_sure_to_be_tried(@request.situation, name) {
      @history.timeline.has(name) or @has_found(name)
    }
  }

  @search = Search { finds: first_short_skips(@history), tracker }
  spec searching = self
  while @stops.take_visit() is some((party, visit)) {
    invariant @is_over() and @keeps_the_plan(searching)
    decreases @stops.visits.size

    @walk.start(party, Visit { ..visit, origin: none, is_past_members: false })
    @acting = proof_only(party)
    @go_on(party)
    @finish_agenda()
  }

  proof nobody_is_left_out(self)
}

const no_finds: Finds = Map()

internal fn Run.finds(self) -> read Finds {
  if @search is some(search) { search.finds } else { no_finds }
}

internal fn Run.has_found(self, person: Str) -> Bool {
  @search is some(search) and search.finds.has(person)
}

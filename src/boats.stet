// The routes for the fleet's register.
import error
import json { Json }
import server/http { Created, Reply, Request, Response, SignedIn, Staff }
import server/saved_state { Tx }
import server/verbs { Verbs }
import ./handicap { Handicap, Sail }
import ./state { Boat, database, Name, Skipper, State }

pub fn add_routes(edit router: http.Router<Text>) {
  router.read("GET /boats", list)
  router.read("GET /boats/:sail", show)
  router.write("POST /boats", register)
  router.write("PUT /boats/:sail", change)
  router.write("DELETE /boats/:sail", remove)
}

pub data RevisionReply is Json { season: Int, handicap: Handicap }

pub data BoatReply {
  sail: Text,
  name: Text,
  skipper: Text?,
  handicap: Handicap,
  revisions: List<RevisionReply>,
}

BoatReply is Json { writes_null = true }

fn reply_for(sail: Str, boat: Boat) -> BoatReply {
  BoatReply {
    sail,
    name: boat.name,
    skipper: boat.skipper?.name,
    handicap: boat.latest_handicap(),
    revisions: boat.revisions.map(it => RevisionReply { season: it.season, handicap: it.handicap }),
  }
}

pub data FleetReply is Json { boats: List<BoatReply> }

fn list(_: SignedIn<Text>, request: Request) -> FleetReply {
  database.read(request, state => all_boats(state))
}

pub fn all_boats(state: State) -> FleetReply {
  FleetReply { boats: state.boats.all().map(row => reply_for(row.key(), row.value())) }
}

fn show(_: SignedIn<Text>, sail: Sail) -> BoatReply { one_boat(database.state(), sail) }

pub fn one_boat(state: State, sail: Sail) -> BoatReply {
  reply_for(sail, error.found(state.boats.get(sail)))
}

fn require_no_count(state: State) {
  if state.is_counting() {
    fail error.conflict("the fleet can't change until the round has closed", code: "counting")
  }
}

fn find_skipper(tx: Tx, name: Text?) -> Skipper? {
  member = tx.members.any_by_name(try name)
    else fail error.new(422, "no member has that skipper's name", code: "unknown_member")
  Skipper { id: member.id, name: member.name }
}

// Only a closing changes a handicap, even that of a boat that has been away.
fn require_same_handicap(former: Boat, given: Handicap) {
  kept = former.latest_handicap()
  if given != kept {
    fail error.conflict(
      "she has to come back with {kept.light} in light wind and {kept.strong} in strong",
      code: "handicap_differs",
    )
  }
}

pub data NewBoat is Json { sail: Sail, name: Name, skipper: Name?, handicap: Handicap }

fn register(caller: Staff<Text>, request: Request, new: NewBoat) -> Response {
  database.write(request, caller, (state, tx) => insert_boat(edit state, tx, new))
}

pub fn insert_boat(edit state: State, tx: Tx, new: NewBoat) -> Response {
  require_no_count(state)
  if state.boats.has(new.sail) {
    fail error.conflict("a boat already has that sail number", code: "sail_taken")
  }

  skipper = find_skipper(tx, new.skipper)
  boat = match state.former_boats.get(new.sail) {
    none => Boat { name: new.name, skipper, first_handicap: new.handicap }
    some(former) => {
      require_same_handicap(former, new.handicap)
      Boat { ..former, name: new.name, skipper }
    }
  }

  state.former_boats.remove(new.sail)
  state.boats.insert(new.sail, boat)
  Created(reply_for(new.sail, boat)).respond()
}

data Details is Json { name: Name, skipper: Name?? }

fn change(caller: Staff<Text>, request: Request, sail: Sail, details: Details) -> Response {
  // Otherwise a request that only meant to rename a boat would take away her skipper.
  skipper = error.check_field("skipper", details.skipper, "is needed, but may be null")
  database.write(
    request,
    caller,
    (state, tx) => change_boat(edit state, tx, sail, details.name, skipper),
  )
}

pub fn change_boat(edit state: State, tx: Tx, sail: Sail, name: Name, skipper: Name?) -> Response {
  require_no_count(state)
  var boat = error.found(state.boats.get(sail))
  new_skipper = find_skipper(tx, skipper)
  if new_skipper != boat.skipper { state.remember_skipper(sail, boat.skipper) }
  boat.name = name
  boat.skipper = new_skipper
  state.boats.put(sail, boat)
  http.json_of(200, reply_for(sail, boat))
}

fn remove(caller: Staff<Text>, request: Request, sail: Sail) -> Response {
  database.write(request, caller, (state, _) => remove_boat(edit state, sail))
}

pub fn remove_boat(edit state: State, sail: Sail) -> Response {
  claim succeeds
    == ((old state).boats.has(sail)
      and not (old state).is_counting()
      and (old state).latest_round()?.1.reference != sail)
  claim if succeeds { not state.boats.has(sail) }
  claim every other: Text {
    if fails or other != sail { state.boats.row(other) == (old state).boats.row(other) }
  }

  require_no_count(state)
  boat = error.found(state.boats.get(sail))
  if state.latest_round() is some((_, round)) and round.reference == sail {
    fail error.conflict("she is the round's reference boat", code: "reference_boat")
  }

  state.remember_skipper(sail, boat.skipper)
  state.boats.remove(sail)
  if not boat.revisions.is_empty() { state.former_boats.put(sail, boat) }
  http.empty(204)
}

// The routes for the fleet's register.
import error
import json { Json }
import server/http { Created, Reply, Request, Response, Staff }
import server/saved_state { Tx }
import server/verbs { Verbs }
import ./handicap { Handicap, Sail }
import ./state { Boat, database, Name, Skipper }

pub fn add_routes(edit router: http.Router<Text>) { router.write("POST /boats", register) }

data BoatReply { sail: Text, name: Text, skipper: Text?, handicap: Handicap }
BoatReply is Json { writes_null = true }

fn reply_for(sail: Str, boat: Boat) -> BoatReply {
  BoatReply { sail, name: boat.name, skipper: boat.skipper?.name, handicap: boat.first_handicap }
}

fn find_skipper(tx: Tx, name: Text?) -> Skipper? {
  member = tx.members.by_name(try name)
    else fail error.new(422, "no member has that skipper's name", code: "unknown_member")
  Skipper { id: member.id, name: member.name }
}

data NewBoat is Json { sail: Sail, name: Name, skipper: Name?, handicap: Handicap }

fn register(caller: Staff<Text>, request: Request, new: NewBoat) -> Response {
  database.write(request, caller, (state, tx) => {
    if state.boats.has(new.sail) {
      fail error.conflict("a boat already has that sail number", code: "sail_taken")
    }

    skipper = find_skipper(tx, new.skipper)
    boat = Boat { name: new.name, skipper, first_handicap: new.handicap }
    state.boats.insert(new.sail, boat)
    Created(reply_for(new.sail, boat)).respond()
  })
}

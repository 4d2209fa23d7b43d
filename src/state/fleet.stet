// The stored boats, and who has had them.
part of state

pub const max_boats = 1000

// A member's name can't change, so it's safe to keep beside their id.
pub data Skipper { id: Text, name: Text }

// What a season's round made of a boat's handicap.
pub data Revision { season: Season, handicap: Handicap }

// `revisions` are in the order of their seasons.
pub data Boat {
  name: Name,
  skipper: Skipper?,
  first_handicap: Handicap,
  revisions: List<Revision> = [],
}

pub fn Boat.latest_handicap(self) -> Handicap {
  claim result
    == if @revisions.is_empty() {
      @first_handicap
    } else {
      @revisions[@revisions.size - 1].handicap
    }

  @revisions.last()?.handicap else @first_handicap
}

pub fn Boat.handicap_in(self, season: Season) -> Handicap {
  // A revision applies from its own season until the next one's.
  claim if @revisions.all(it => it.season > season) { result == @first_handicap }
  claim every at, revision in @revisions {
    if revision.season <= season and @revisions[at + 1..].all(it => it.season > season) {
      result == revision.handicap
    }
  }

  @revisions.last_where(revision => revision.season <= season)?.handicap else @first_handicap
}

pub fn State.is_skipper(self, member_id: Str) -> Bool {
  @boats.all().values().any(boat => boat.skipper?.id == member_id)
}

spec fn State.is_registered_to(self, member_id: Text, sail: Text) -> Bool {
  @boats.row(sail)?.skipper?.id == member_id
}

// Whether this boat has been registered to this member at any time since the latest closing.
pub fn State.has_had(self, member_id: Str, sail: Str) -> Bool {
  claim if @is_registered_to(member_id, sail) { result }
  claim if @former_skippers.row((sail, member_id)) is none {
    result == @is_registered_to(member_id, sail)
  }

  @boats.get(sail)?.skipper?.id == member_id
    or @former_skippers.get((sail, member_id)) == @outcomes.size()
}

// Call this when a boat is removed, or is taken from her skipper.
pub fn State.remember_skipper(edit self, sail: Str, skipper: Skipper?) {
  if skipper is some(former) { @former_skippers.put((sail, former.id), @outcomes.size()) }
}

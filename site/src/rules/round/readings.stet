// The notebook: which figures are known, and when a reading can be taken.
part of round

pub data Note { setup: Setup, reading: Reading }

// Why a reading can't be taken.
pub type Obstacle = cart_was_sent | no_coins | already_read | no_readings_left

pub fn Round.readings_left(self) -> Int { @puzzle.survey.bridge.readings_allowed() - @notes.size }

fn Round.tried(self) -> List<Setup> { @notes.map(note => note.setup) }

// Both of the test's figures are in the notebook, though perhaps not in the same note.
pub spec fn Round.has_read(self, setup: Setup) -> Bool {
  every gauge: Gauge {
    any note in @notes { gives_figure(note.setup, setup, gauge) }
  }
}

// The position of the note that was made of this test, perhaps with the gauges changed over.
pub fn Round.note_of(self, setup: Setup) -> Int? {
  claim (result is not none) == any note in @notes { repeats(note.setup, setup) }
  claim if result is some(index) { repeats(@notes[index].setup, setup) }

  @notes.find_where(note => note.setup.is_same_test(setup))
}

// What the gauges show, once they've been read. With no coins on, looking is free.
pub fn Round.known_reading(self, setup: Setup) -> Reading? {
  claim (result is not none) == (setup.coins.hung() == 0 or @has_read(setup))
  claim if @puzzle.reading(setup) returns real { result is none or result == real }

  if setup.coins.hung() == 0 { return Reading { first: 0, second: 0 } }
  Reading { first: try @known_figure(setup, :first), second: try @known_figure(setup, :second) }
}

fn Round.known_figure(self, setup: Setup, gauge: Gauge) -> Int? {
  claim if @puzzle.reading(setup) returns real { result is none or result == real.on(gauge) }

  joint = setup.gauges.joint_of(gauge)
  note = try @notes.first_where(note => note.setup.measures(setup.coins, joint))
  if note.setup.gauges.first == joint { note.reading.first } else { note.reading.second }
}

pub spec fn Round.can_read(self, setup: Setup) -> Bool {
  setup.coins.hung() > 0
    and not @has_read(setup)
    and @notes.size < @puzzle.survey.bridge.readings_allowed()
    and not @is_cart_sent
}

pub fn Round.obstacle_to(self, setup: Setup) -> Obstacle? {
  claim (result is none) == @can_read(setup)

  if @is_cart_sent { return :cart_was_sent }
  if setup.is_covered_by(@tried()) { return :already_read }
  if @readings_left() == 0 { return :no_readings_left }
  if setup.coins.hung() == 0 { return :no_coins }
  none
}

pub fn Round.take_reading(edit self, setup: Setup) {
  claim if old @can_read(setup) {
    @notes == old @notes + [Note { setup, reading: @puzzle.reading(setup) }]
  } else {
    identical(self, old self)
  }

  claim identical(self, Round { ..old self, notes: @notes })

  if @obstacle_to(setup) is none { @notes.push(Note { setup, reading: @puzzle.reading(setup) }) }
}

// What has been done to the springs, and when, so that it can all be done again.
import ./breach { Breach }
import ./grid { Place }
import ./mosaic { Spring }

pub type Deed = place_spring(Spring) | top_up(grains: Size)

// Times are counted in beats of pouring, so they don't depend on the pace.
pub data Entry { time: Size, deed: Deed }

// `ahead` is what has yet to come again, since the floor was swept.
pub type Diary {
  pub readonly past: List<Entry> = [],
  pub readonly ahead: List<Entry> = [],
  pub readonly now: Size = 0,
}
  // The present is between the two, so no deed is ever passed by.
  claim every entry in @past { entry.time <= @now }
  claim every entry in @ahead { entry.time >= @now }
  claim is_in_order(@past) and is_in_order(@ahead)

spec fn is_in_order(entries: [Entry]) -> Bool {
  every later in 0..entries.size {
    every earlier in 0..later { entries[earlier].time <= entries[later].time }
  }
}

pub fn Diary.new() -> Diary { Diary {} }

pub fn Diary.restored(past: [Entry], ahead: [Entry], now: Size) -> Diary fails Breach {
  claim if succeeds {
    result.past == past and result.ahead == ahead and result.now == now
  }

  if not runs_between(0, past, now) or not runs_between(now, ahead, Size.largest()) {
    fail :muddled_record
  }

  Diary { past, ahead, now }
}

fn runs_between(first: Size, entries: [Entry], last: Size) -> Bool {
  claim result == (is_in_order(entries) and every entry in entries { first <= entry.time <= last })

  var time = first
  for entry in entries {
    if not (time <= entry.time <= last) { return false }
    time = entry.time
  }

  true
}

pub spec fn Diary.entries(self) -> [Entry] { @past + @ahead }

pub spec fn Diary.entries_with(self, deed: Deed) -> [Entry] {
  @past + [Entry { time: @now, deed }] + @ahead
}

pub spec fn Diary.entries_without_springs_at(self, places: [Place]) -> [Entry] {
  @entries().filter(entry => match entry.deed {
    :place_spring(spring) => not places.has(spring.place)
    :top_up(_) => true
  })
}

pub fn Diary.is_due(self) -> Bool { @ahead.first()?.time == @now }

pub fn Diary.tick(edit self) {
  require not @is_due()

  @now += 1
}

pub fn Diary.write(edit self, deed: Deed) { @past.push(Entry { time: @now, deed }) }

// Goes on to the time of the next deed, and returns it.
pub fn Diary.take_next(edit self) -> Deed {
  proved require not @ahead.is_empty()
  claim @entries() == old @entries() and result == (old @ahead)[0].deed

  entry = @ahead.remove(0)
  @now = entry.time
  @past.push(entry)
  entry.deed
}

pub fn Diary.rewind(edit self) {
  claim @ahead == old @entries() and @past.is_empty() and @now == 0

  @ahead = replace(edit @past, []) + @ahead
  @now = 0
}

// Strikes out every spring that was put at these places, whether or not it has come again yet.
pub fn Diary.forget_springs(edit self, places: [Place]) {
  claim @entries() == old @entries_without_springs_at(places)

  @past.retain(entry => not entry.has_spring_among(places))
  @ahead.retain(entry => not entry.has_spring_among(places))
}

pub fn Diary.has_spring_among(self, places: [Place]) -> Bool {
  (@past + @ahead).any(entry => entry.has_spring_among(places))
}

fn Entry.has_spring_among(self, places: [Place]) -> Bool {
  @deed is :place_spring(spring) and places.has(spring.place)
}

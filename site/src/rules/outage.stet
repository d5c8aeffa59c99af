// A freezer failure. The spare cabinet has room for only a few of that freezer's lots.
import json { Json }
import ./catalog { Freezer, LotId, freezer_of }

pub const cabinet_places = 10

// `years` is how much the summer's warmth will age each lot that stays behind.
pub type Outage {
  pub readonly freezer: Freezer,
  pub readonly years: Size,
  pub readonly rescued: List<LotId> = [],
} where rescued.size <= cabinet_places

pub Outage is Json

pub fn Outage.new(freezer: Freezer, years: Size) -> Outage { Outage { freezer, years } }

pub fn Outage.affects(self, id: LotId) -> Bool { freezer_of(id) == @freezer }

// The years by which a lot will age, as things stand.
pub fn Outage.thaw_of(self, id: LotId) -> Size {
  if @affects(id) and not @rescued.has(id) { @years } else { 0 }
}

// Returns false if the lot needs a place in the cabinet, and there's none left.
pub fn Outage.rescue(edit self, id: LotId) -> Bool {
  claim result == (@thaw_of(id) == 0)
  claim (result or old @rescued.size == cabinet_places) and @differs_only_for(old self, id)

  if @thaw_of(id) == 0 { return true }
  if @rescued.size == cabinet_places { return false }
  @rescued.push(id)
  true
}

pub fn Outage.leave(edit self, id: LotId) {
  claim not @rescued.has(id) and @differs_only_for(old self, id)

  @rescued.retain(other => other != id)
}

// Whether it's the same failure, and every other lot is in the cabinet just if it was before.
spec fn Outage.differs_only_for(self, before: Outage, id: LotId) -> Bool {
  (@freezer, @years) == (before.freezer, before.years) and every other: LotId {
    other == id or @rescued.has(other) == before.rescued.has(other)
  }
}

test "the cabinet takes ten lots, and each takes one place however often it's moved" {
  var outage = Outage(1, 8)
  for id in 60..70 { expect outage.rescue(id) and outage.rescue(id) }
  expect not outage.rescue(70)
  outage.leave(60)
  expect outage.rescue(70)
  expect [59, 60, 61, 70, 119, 120].map(id => outage.thaw_of(id)) == [0, 8, 0, 0, 8, 0]
}

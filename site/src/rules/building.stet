// A building, as the crane's feet know it. Floor 0 is the street, and the last floor is the roof.
// Each floor is a row of bays, one window wide. A pace along a floor is as long as a notch.
import ./things { Thing }

pub const bay_paces = 5

pub type Ledge = stone | awning | gap

// `scaffolds` lists the bays in which scaffolding stands.
pub data Floor { ledges: List<Ledge>, scaffolds: List<Int> } where ledges.has(:stone)

// In a plan, each bay is '=' for stone, '~' for an awning or '.' for a gap.
pub fn Floor.new(plan: Str, scaffolds: [Int] = []) -> Floor {
  Floor { ledges: plan.bytes.map(ledge_for), scaffolds }
}

fn ledge_for(mark: u8) -> Ledge {
  match mark {
    '=' => :stone
    '~' => :awning
    '.' => :gap
    else => panic("a floor's plan has an unknown mark")
  }
}

pub data Place { floor: Int, bay: Int }

pub data Building { floors: List<Floor> }
  where floors.size >= 2 and every floor in floors { floor.ledges.size == floors[0].ledges.size }

// Takes the floors as they'd be drawn, with the roof first.
pub fn Building.new(roof_first: [Floor]) -> Building { Building { floors: roof_first.reversed() } }

pub fn Building.roof(self) -> Int { @floors.size - 1 }
pub fn Building.bays(self) -> Int { @floors[0].ledges.size }
pub fn Building.paces(self) -> Int { @bays() * bay_paces }

pub fn bay_at(pace: Int) -> Int { pace.floor_div(bay_paces) }

pub fn Building.ledge(self, floor: Int, pace: Int) -> Ledge {
  row = @floors.get(floor) else return :gap
  row.ledges.get(bay_at(pace)) else :gap
}

pub fn Building.has_scaffold(self, floor: Int, pace: Int) -> Bool {
  @floors.get(floor) is some(row) and row.scaffolds.has(bay_at(pace))
}

// Whether a crane with this load can stand there.
pub fn Building.bears(self, floor: Int, pace: Int, load: Thing?) -> Bool {
  match @ledge(floor, pace) {
    :stone => true
    :awning => not (load?.is_heavy() else false)
    :gap => false
  }
}

pub fn Building.nearest_footing(self, floor: Int, pace: Int, load: Thing?) -> Int {
  require 0 <= floor < @floors.size
  claim @bears(floor, result, load)
  claim if @bears(floor, pace, load) { result == pace }

  if @bears(floor, pace, load) { return pace }
  ledges = @floors[floor].ledges
  var nearest = (ledges.find(:stone) else panic("every floor has some stone")) * bay_paces
  for other in 0..ledges.size * bay_paces {
    invariant @bears(floor, nearest, load)

    if @bears(floor, other, load) and (other - pace).abs() < (nearest - pace).abs() {
      nearest = other
    }
  }

  nearest
}

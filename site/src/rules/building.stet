// A building, as the crane's feet know it. Floor 0 is the street, and the last floor is the roof.
// Each floor is a row of bays, one window wide. A pace along a floor is as long as a notch.
import ./things { Thing }

pub const bay_paces = 5

pub type Ledge = stone | awning | gap

// `scaffolds` lists the bays in which scaffolding stands.
pub data Floor { ledges: List<Ledge>, scaffolds: List<Int> } where ledges.has(:stone)

// In a plan, each bay is '=' for stone, '~' for an awning or '.' for a gap.
pub fn Floor.new(plan: Str, scaffolds: [Int] = []) -> Floor {
  Floor { ledges: plan.bytes.map(ledge_for), scaffolds }
}

fn ledge_for(mark: u8) -> Ledge {
  match mark {
    '=' => :stone
    '~' => :awning
    '.' => :gap
    else => panic("a floor's plan has an unknown mark")
  }
}

pub data Place { floor: Int, bay: Int }

pub data Building { floors: List<Floor> }
  where floors.size >= 2 and every floor in floors { floor.ledges.size == floors[0].ledges.size }

// Takes the floors as they'd be drawn, with the roof first.
pub fn Building.new(roof_first: [Floor]) -> Building { Building { floors: roof_first.reversed() } }

pub fn Building.roof(self) -> Int { @floors.size - 1 }
pub fn Building.bays(self) -> Int { @floors[0].ledges.size }

pub fn Building.paces(self) -> Int {
  claim every floor in @floors { result == floor.ledges.size * bay_paces }

  @bays() * bay_paces
}

pub fn bay_at(pace: Int) -> Int {
  claim result * bay_paces <= pace < (result + 1) * bay_paces

  pace.floor_div(bay_paces)
}

pub fn Building.ledge(self, floor: Int, pace: Int) -> Ledge {
  // It's what the plan has there, and there's only air beyond the plan.
  claim if 0 <= floor <= @roof() and 0 <= pace < @paces() {
    result == @floors[floor].ledges[bay_at(pace)]
  } else {
    result == :gap
  }

  row = @floors.get(floor) else return :gap
  row.ledges.get(bay_at(pace)) else :gap
}

pub fn Building.has_scaffold(self, floor: Int, pace: Int) -> Bool {
  claim result
    == (0 <= floor <= @roof()
      and any bay in @floors[floor].scaffolds { bay * bay_paces <= pace < (bay + 1) * bay_paces })

  @floors.get(floor) is some(row) and row.scaffolds.has(bay_at(pace))
}

// Whether a crane with this load can stand there.
pub fn Building.bears(self, floor: Int, pace: Int, load: Thing?) -> Bool {
  // Stone bears anything, an awning only a load under 20 kg, and a gap nothing.
  claim result
    == (@ledge(floor, pace) == :stone
      or (@ledge(floor, pace) == :awning and (load?.kilograms else 0) < 20))

  match @ledge(floor, pace) {
    :stone => true
    :awning => not (load?.is_heavy() else false)
    :gap => false
  }
}

pub fn Building.nearest_footing(self, floor: Int, pace: Int, load: Thing?) -> Int {
  require 0 <= floor < @floors.size
  proved require 0 <= pace < @paces()
  claim never panics
  claim @bears(floor, result, load)
  claim if @bears(floor, pace, load) { result == pace }
  claim every other in 0..@paces() {
    if @bears(floor, other, load) { (result - pace).abs() <= (other - pace).abs() }
  }

  if @bears(floor, pace, load) { return pace }
  ledges = @floors[floor].ledges
  var nearest = (ledges.find(:stone) else panic("every floor has some stone")) * bay_paces
  for other in 0..ledges.size * bay_paces {
    if @bears(floor, other, load) and (other - pace).abs() < (nearest - pace).abs() {
      nearest = other
    }
  }

  nearest
}

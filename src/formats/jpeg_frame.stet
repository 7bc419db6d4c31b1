// A JPEG's size and components, and the coefficients that its scans fill in.
import /src/grids { index_is_inside }
import /src/vectors { lanes }
import ./dct { Matrix, group_size, zigzag }

// Coefficients, row by row.
pub type Block = [i16; 64]

pub type Sampling = Int where 1 <= it <= 4

// One color. It has `across` by `down` blocks in each of the frame's units. `steps` is what its
// coefficients were divided by, which is known once a scan has named it.
pub data Component {
  id: u8,
  across: Sampling,
  down: Sampling,
  steps_table: u8,
  steps: Matrix? = none,
  blocks: List<Block> = [],
}

// A JPEG gives each side in 16 bits.
pub type FrameSide = Int where 1 <= it < 1 << 16

// A unit, or MCU, is the smallest patch that holds whole blocks of every component.
pub data Frame {
  width: FrameSide,
  height: FrameSide,
  most_across: Sampling,
  most_down: Sampling,
  components: List<Component>,
} where components.size == 1 or components.size == 3

// Whether a unit has room for each component's blocks.
pub spec fn Frame.is_sound(self) -> Bool {
  every each in @components { each.across <= @most_across and each.down <= @most_down }
}

pub spec fn Frame.can_be_shown(self) -> Bool {
  @is_sound() and every each in @components { each.steps is not none }
}

// Whether it holds the blocks of every unit.
pub spec fn Frame.has_blocks(self) -> Bool {
  every each in @components {
    each.blocks.size >= @units_down() * each.down * (@units_across() * each.across)
  }
}

// Whether two frames differ only in their coefficients and their steps.
pub spec fn Frame.has_shape_of(self, other: Frame) -> Bool {
  @width == other.width
    and @height == other.height
    and @most_across == other.most_across
    and @most_down == other.most_down
    and @components.size == other.components.size
    and every i, each in @components {
      each.across == other.components[i].across and each.down == other.components[i].down
    }
}

pub fn Frame.new(width: FrameSide, height: FrameSide, take components: List<Component>) -> Frame {
  require components.size == 1 or components.size == 3
  claim never panics
  claim result.is_sound()
  claim every i, each in result.components { identical(each.steps, (old components)[i].steps) }

  // A lone component's blocks come one at a time, whatever its sampling.
  if components.size == 1 { (components[0].across, components[0].down) = (1, 1) }

  most_across = components.map(each => each.across).max() else 1
  most_down = components.map(each => each.down).max() else 1
  Frame { width, height, most_across, most_down, components }
}

pub fn Frame.units_across(self) -> FrameSide { @width.ceil_div(8 * @most_across) }

pub fn Frame.units_down(self) -> FrameSide { @height.ceil_div(8 * @most_down) }

pub fn Frame.chunks_across(self) -> FrameSide { @units_across().ceil_div(lanes) }

// The size of a component, without the padding that fills its last units.
pub fn Frame.size_of(self, component: Component) -> (FrameSide, FrameSide) {
  require component.across <= @most_across, component.down <= @most_down
  claim never panics
  claim result.0 <= 8 * @units_across() * component.across
  claim result.1 <= 8 * @units_down() * component.down

  (
    (@width * component.across).ceil_div(@most_across),
    (@height * component.down).ceil_div(@most_down),
  )
}

// The coefficients of sixteen units that are side by side. They're in groups of sixteen blocks that
// are side by side too: each component's in turn, row by row.
pub type Chunk { pub values: List<i16> } where values.size == chunk_size

// Three components can have 48 groups. With room for 64, any u16 is an index.
pub const most_groups = 48
pub const chunk_size = 1 << 16

pub fn Chunk.new() -> Chunk { Chunk { values: List.filled(chunk_size, 0) } }

pub fn Chunk.group(self, number: Size) -> edit [i16] { @values.chunk(number, group_size) }

// Where a block's first coefficient goes in a chunk, and which block of which unit it is.
pub data Slot { at: u16, component: Size, unit: Size, x: Size, y: Size }

pub spec fn Slot.is_in(self, frame: Frame) -> Bool {
  @at < most_groups * group_size
    and @unit < lanes
    and @component < frame.components.size
    and @x < frame.components[@component].across
    and @y < frame.components[@component].down
}

// Returns a chunk's blocks in the order of a scan that has every component.
pub fn Frame.slots(self) -> List<Slot> {
  claim never panics
  claim every slot in result { slot.is_in(self) }

  var slots = List<Slot>()
  for unit in 0..lanes {
    var first_group = 0
    for component, each in @components {
      for y in 0..each.down {
        for x in 0..each.across {
          column = unit * each.across + x
          group = first_group + y * each.across + column / lanes
          slots.push(Slot { at: u16(group * group_size + column % lanes), component, unit, x, y })
        }
      }

      first_group += each.across * each.down
    }
  }

  slots
}

// Fills a chunk from the blocks that the frame holds.
pub fn Frame.read_chunk(self, slots: [Slot], column: Size, row: Size, edit chunk: Chunk) {
  proved require @has_blocks() and column < @chunks_across() and row < @units_down()
  proved require every slot in slots { slot.is_in(self) }
  claim never panics

  units_across = @units_across()
  for slot in slots {
    unit = column * lanes + slot.unit
    if unit >= units_across { break }

    component = @components[slot.component]
    stride = units_across * component.across
    proof index_is_inside(
      row * component.down + slot.y,
      unit * component.across + slot.x,
      @units_down() * component.down,
      stride,
    )
    block =
      component.blocks[(row * component.down + slot.y) * stride + unit * component.across + slot.x]
    edit values = chunk.values[slot.at..][..63 * lanes + 1]
    for k in 0..64 { values[k * lanes] = block[zigzag[k]] }
  }
}

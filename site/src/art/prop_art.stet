// The solid things. They have dark outlines and strong colors, which the backdrop never has.
import ../rules/space { point }
import ../town/place { Kind, Prop }
import ./plot

// A prop's bounding box, in centimeters.
pub data Bounds { left: F64, top: F64, width: F64, height: F64 }

fn bounds_of(prop: Prop) -> Bounds {
  xs = prop.solid.corners.map(corner => plot.x(corner.point()))
  ys = prop.solid.corners.map(corner => plot.y(corner.point()))
  (left, top) = (xs.min() else 0.0, ys.min() else 0.0)
  Bounds { left, top, width: (xs.max() else 0.0) - left, height: (ys.max() else 0.0) - top }
}

// The least width and height that have room for a kind's trimmings.
table room_needed(kind: Kind) -> (F64, F64) {
  :house              => (130.0, 190.0)
  :stall              => (60.0, 100.0)
  :crates or :barrels => (60.0, 60.0)
  :wall or :railing   => (20.0, 80.0)
  else                => (1.0, 1.0)
}

pub view PropArt(prop: Prop) {
  live outline = plot.outline(prop.solid)
  live bounds = bounds_of(prop)

  // On a smaller prop they're shrunk, so that nothing is drawn where the ladder would pass through.
  live room = room_needed(prop.kind)
  live scale = min(min(@bounds.width / @room.0, @bounds.height / @room.1), 1.0)
  live width = @bounds.width / @scale
  live height = @bounds.height / @scale

  <g class="prop {prop.kind.name}">
    <path class="body" d={@outline}/>
    <path class="texture" d={@outline}/>
    <g transform="translate({@bounds.left} {@bounds.top}) scale({@scale})">
      match prop.kind {
        :house => <House width={@width} height={@height}/>
        :stall => <Stall width={@width} height={@height}/>
        :crates => <Crates width={@width} height={@height}/>
        :railing => <Railing width={@width} height={@height}/>
        :barrels => <Barrels width={@width} height={@height}/>
        :barge => <Barge width={@width}/>
        :jetty | :post => <rect class="cap" width={@width} height="24"/>
        :bridge => <Bridge width={@width} height={@height}/>
        :tiles => <Attic prop={prop} bounds={@bounds}/>
        :slate => <Glint prop={prop} bounds={@bounds}/>
        :ice if prop.solid.corners.size == 3 => <IceCap prop={prop} bounds={@bounds}/>
        :ice => <Frost prop={prop} bounds={@bounds}/>
        :wall => <rect class="coping" width={@width} height="26"/>
        :cobbles => <rect class="curb" width={@width} height="22"/>
        :wet_stone => <Sheen width={@width}/>
      }
    </g>
    <path class="edge" d={@outline}/>
  </g>
}

// How far inside the prop a place is, from the top left corner of its bounds.
fn depth_at(prop: Prop, bounds: Bounds, x: F64, y: F64) -> F64 {
  plot.cm(-prop.solid.approach(point(bounds.left + x, -bounds.top - y) / 100.0).distance)
}

// A triangle's top is its third corner. This is how far that is from its left.
fn ridge(prop: Prop, bounds: Bounds) -> F64 { plot.x(prop.solid.corners[2].point()) - bounds.left }

view Attic(prop: Prop, bounds: Bounds) {
  (x, y) = ((bounds.width + ridge(prop, bounds)) / 3.0, bounds.height * 0.6)

  if depth_at(prop, bounds, x, y) > 45.0 { <circle class="attic" cx={x} cy={y} r="36"/> }
}

view Glint(prop: Prop, bounds: Bounds) {
  (x, y) = (bounds.width - 90.0, bounds.height - 22.0)

  if depth_at(prop, bounds, 40.0, 34.0) > 0.0 and depth_at(prop, bounds, x, y) > 0.0 {
    <path class="glint" d="M40 34L{x} {y}"/>
  }
}

// The rime is what's left showing round a smaller triangle.
view IceCap(prop: Prop, bounds: Bounds) {
  (top, foot) = (ridge(prop, bounds), bounds.height)
  inset = min(26.0 / foot, 0.5)

  <path
    class="ice-cap"
    d="M0 {foot}L{top} 0L{bounds.width} {foot}H{bounds.width - (bounds.width - top) * inset}L{top} {foot * inset}L{top * inset} {foot}z"
  />
}

// The middles of as many equal parts of a length as come nearest to `size`.
pub fn middles(length: F64, size: F64) -> List<F64> {
  count = (length / size).round().to_int_clamped(1, 200)
  List.filled_by(count, i => ((F64(i) + 0.5) * length / F64(count)).round())
}

expect middles(310.0, 100.0) == [52.0, 155.0, 258.0]

view House(width: F64, height: F64) {
  <rect class="coping" width={width} height="26"/>
  for row, y in middles(height - 20.0, 290.0) key row {
    for column, x in middles(width, 230.0) key column {
      <g transform="translate({x} {y + 10.0})">
        <path class="pane" d="M-42 62v-92a42 34 0 0 1 84 0v92z"/>
        <path class="glazing" d="M0 -64v126M-42 -18h84"/>
        <rect class="coping" x="-54" y="62" width="108" height="13"/>
      </g>
    }
  }
}

view Stall(width: F64, height: F64) {
  live stripes = middles(width, 40.0)
  live stripe = width / F64(@stripes.size)

  for i, x in middles(width - 30.0, 24.0) key i {
    <circle class="fruit" class.other={i / 4 % 2 == 1} cx={x + 15.0} cy={height - 42.0} r="13"/>
  }
  <rect class="counter" y={height - 40.0} width={width} height="40"/>
  for i, x in @stripes key i {
    <path
      class="awning"
      class.other={i % 2 == 1}
      d="M{x - @stripe / 2.0} 0v30a{@stripe / 2.0} 17 0 0 0 {@stripe} 0v-30z"
    />
  }
}

view Crates(width: F64, height: F64) {
  live columns = middles(width, 110.0)
  live rows = middles(height, 110.0)
  live w = width / F64(@columns.size) / 2.0
  live h = height / F64(@rows.size) / 2.0

  for row, y in @rows key row {
    for column, x in @columns key column {
      <g class="crate" transform="translate({x} {y})">
        <rect x={-@w} y={-@h} width={@w * 2.0} height={@h * 2.0}/>
        <rect
          class="panel"
          x={13.0 - @w}
          y={13.0 - @h}
          width={@w * 2.0 - 26.0}
          height={@h * 2.0 - 26.0}
        />
        <path class="brace" d="M{19.0 - @w} {@h - 19.0}L{@w - 19.0} {19.0 - @h}"/>
      </g>
    }
  }
}

// They lie on their sides in a rack.
view Barrels(width: F64, height: F64) {
  live columns = middles(width, 92.0)
  live rows = middles(height, 92.0)
  live radius = min(width / F64(@columns.size), height / F64(@rows.size)) / 2.0 - 5.0

  for row, y in @rows key row {
    for column, x in @columns key column {
      <g class="barrel" transform="translate({x} {y}) scale({(@radius / 40.0).to_fixed(2)})">
        <circle r="40"/>
        <circle class="lid" r="30"/>
        <path class="lid" d="M-11 -28v56M11 -28v56"/>
      </g>
    }
  }
  <path class="rack" d="M5 {height}V5H{width - 5.0}V{height}"/>
}

view Barge(width: F64) {
  <path class="gunwale" d="M0 0H{width}l-8 16H8z"/>
  for i, x in middles(width - 80.0, 95.0) key i {
    <circle class="porthole" cx={x + 40.0} cy="38" r="11"/>
  }
}

view Bridge(width: F64, height: F64) {
  <rect class="coping" width={width} height="26"/>
  for i, x in middles(width, 370.0) key i {
    <path class="arch" d="M{x - 135.0} {height}V230a135 140 0 0 1 270 0V{height}"/>
  }
}

// Ice may slope, so its shine follows the top side, which is the third.
view Frost(prop: Prop, bounds: Bounds) {
  live top = prop.solid.side(2)
  live line = plot.line([@top.0.point(), @top.1.point()])

  <g transform="translate({-bounds.left} {-bounds.top})">
    <path class="rime" d={@line} transform="translate(0 12)"/>
    <path class="glint" d={@line} transform="translate(0 55)"/>
    <path class="glint" d={@line} transform="translate(0 120)" stroke-dashoffset="400"/>
  </g>
}

view Sheen(width: F64) {
  <rect class="curb" width={width} height="22"/>
  <path class="glint" d="M0 11h{width}"/>
  <path class="glint" d="M0 62h{width}" stroke-dashoffset="140"/>
  <path class="glint" d="M0 122h{width}" stroke-dashoffset="370"/>
}

// The railing runs across the street, so its nearest post is solid and the rest recedes behind it.
view Railing(width: F64, height: F64) {
  <path
    class="receding"
    d="M{width} 14l96 {height * 0.3}V{height}M{width} {height - 26.0}l96 8m-72 20V22m24 {height * 0.075}V{height}m24 0V{14.0 + height * 0.225}"
  />
  <rect class="brass" width={width} height="18"/>
  <rect class="brass" y={height - 34.0} width={width} height="8"/>
}

// The patterns that prop_art.css lays over the props.
pub view Textures() {
  <defs>
    <pattern id="bricks" width="60" height="44" patternUnits="userSpaceOnUse">
      <path class="joint" d="M0 1h60M0 23h60M15 1v22M45 23v22"/>
    </pattern>
    <pattern id="cobbles" width="64" height="60" patternUnits="userSpaceOnUse">
      <path class="stone" d="M12 30h40M-20 60h40m24 0h40M-20 0h40m24 0h40"/>
    </pattern>
    <pattern id="piles" width="30" height="100" patternUnits="userSpaceOnUse">
      <path class="joint" d="M15 0v100M17 0v100"/>
    </pattern>
    <pattern id="shingles" width="40" height="48" patternUnits="userSpaceOnUse">
      <path class="joint" d="M0 0a20 22 0 0 0 40 0M-20 24a20 22 0 0 0 40 0a20 22 0 0 0 40 0"/>
    </pattern>
  </defs>
}

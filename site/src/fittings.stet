// What goes on the legs, and the box that it comes from.

pub table Part | label: Str | manner: Str {
  wheel        | "Wheel"    | "Rolls along its line"
  felt         | "Felt"     | "Glides any way"
  rubber       | "Rubber"   | "Grips and drags"
}

// A wheel doesn't swivel. It's bolted on at one of these angles to the piece's length.
pub table Tilt | degrees: F64 | label: Str {
  straight     | 0.0          | "straight"
  right        | 45.0         | "turned right"
  sideways     | 90.0         | "sideways"
  left         | -45.0        | "turned left"
}

pub type Fitting = wheel(Tilt) | felt | rubber

// A link holds every leg's fitting at every shove, so each is written as one small number. Links
// that have been sent rely on this order.
const numbered: List<Fitting> = [
  :felt, :rubber, :wheel(:straight), :wheel(:right), :wheel(:sideways), :wheel(:left),
]

pub Fitting is StandIn {
  fn stand_in(self) -> Int { numbered.find(self) else panic("it has no number") }
  fn from_stand_in(take number: Int) -> Fitting? { numbered.get(number) }
}

pub table Fitting.part(self) -> Part {
  :wheel(_) => :wheel
  :felt     => :felt
  :rubber   => :rubber
}

pub table Part.fitting(self) -> Fitting {
  :wheel  => :wheel(:straight)
  :felt   => :felt
  :rubber => :rubber
}

// Turns a wheel an eighth of a circle clockwise.
pub table Fitting.turned(self) -> Fitting {
  :wheel(:straight) => :wheel(:right)
  :wheel(:right)    => :wheel(:sideways)
  :wheel(:sideways) => :wheel(:left)
  :wheel(:left)     => :wheel(:straight)
  else              => self
}

// The loose parts in the box.
pub data Spares { wheels: Size = 0, felts: Size = 0, rubbers: Size = 0 }

pub table Spares.count(self, part: Part) -> Size {
  _ | :wheel  => @wheels
  _ | :felt   => @felts
  _ | :rubber => @rubbers
}

pub fn Spares.add(edit self, part: Part, change: Int) {
  match part {
    :wheel => @wheels += change
    :felt => @felts += change
    :rubber => @rubbers += change
  }
}

// All the fittings in a room. `fitted` has a list for each piece, with one fitting for each leg.
pub type Kit { pub readonly fitted: List<List<Fitting>>, pub readonly spares: Spares }

pub fn Kit.new(take fitted: List<List<Fitting>>, spares: Spares) -> Kit { Kit { fitted, spares } }

// How many of a part there are altogether, on legs and in the box.
pub spec fn Kit.total(self, part: Part) -> Int {
  @spares.count(part) + @fitted.sum(legs => legs.count(fitting => fitting.part() == part))
}

// A leg can keep the part that it has, even when there are no more in the box.
pub fn Kit.can_fit(self, piece: Int, leg: Int, part: Part) -> Bool {
  @fitted[piece][leg].part() == part or @spares.count(part) > 0
}

// Steps through a wheel's angles, and then on to the next part that can be had.
pub fn Kit.next_choice(self, piece: Int, leg: Int) -> Fitting {
  current = @fitted[piece][leg]
  if current is :wheel(tilt) and tilt != :left { return current.turned() }
  for step in 1..Part.all.size {
    part = Part.all[(Int(current.part()) + step) % Part.all.size]
    if @can_fit(piece, leg, part) { return part.fitting() }
  }

  current.turned()
}

// Puts a fitting on a leg, and the one that was there back in the box.
pub fn Kit.fit(edit self, piece: Int, leg: Int, fitting: Fitting) -> ignorable Bool {
  require 0 <= piece < @fitted.size, 0 <= leg < @fitted[piece].size

  spec part = fitting.part()
  claim result == (old @spares.count(part) > 0 or old @fitted[piece][leg].part() == part)
  claim if result { @fitted[piece][leg] == fitting } else { identical(self, old self) }

  // No part is made or lost, and no other leg changes.
  claim every counted: Part { @total(counted) == old @total(counted) }
  claim @fitted.size == old @fitted.size
  claim every i, legs in old @fitted {
    @fitted[i].size == legs.size
      and every j, before in legs { (i == piece and j == leg) or @fitted[i][j] == before }
  }

  if not @can_fit(piece, leg, fitting.part()) { return false }
  @spares.add(@fitted[piece][leg].part(), 1)
  @spares.add(fitting.part(), -1)
  @fitted[piece][leg] = fitting
  true
}

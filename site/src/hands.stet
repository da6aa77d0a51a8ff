// Who is aiming, and what each hand may do while one of them holds a stroke.

// What works a tool: the keys, or one mouse, pen or finger.
pub type Hand = keys | pointer(id: Int)

// The hand that's aiming, which also holds any stroke. The keys can move the map under a pointer's
// stroke without taking it over, and the pointer is then `with_keys` until a pointer is used again.
pub type Aimer = nobody | keys | pointer(id: Int, with_keys: Bool)

pub type Act = aim | press | let_go | drag_map

// With no stroke under way, any hand may do anything. Any hand may drop a stroke, too.
pub fn Aimer.allows(self, hand: Hand, act: Act, is_painting: Bool) -> Bool {
  not is_painting or is_allowed_in_stroke(act, hand, @is_hand(hand))
}

table is_allowed_in_stroke(act: Act, hand: Hand, holds_it: Bool) -> Bool {
  :aim    | _           | true => true
  :press  | :pointer(_) | true => true
  :let_go | _           | true => true
  :let_go | :keys       | _    => true
  _       | _           | _    => false
}

// Who is aiming once a hand has been used.
pub fn Aimer.after_use_of(self, hand: Hand, is_painting: Bool) -> Aimer {
  // A stroke never changes hands.
  claim every other: Hand {
    result.is_hand(other) == if is_painting { @is_hand(other) } else { other == hand }
  }

  if is_painting {
    :pointer(id, _) = self else return self
    return :pointer(id, hand == :keys)
  }

  match hand {
    :keys => :keys
    :pointer(id) => :pointer(id, false)
  }
}

pub fn Aimer.is_hand(self, hand: Hand) -> Bool {
  match self {
    :nobody => false
    :keys => hand == :keys
    :pointer(id, _) => hand == :pointer(id)
  }
}

pub fn Aimer.is_using_keys(self) -> Bool { self is :keys | :pointer(_, true) }

fn allowed(aimer: Aimer, hand: Hand, is_painting: Bool) -> List<Act> {
  Act.all.filter(act => aimer.allows(hand, act, is_painting))
}

test allowed {
  :keys, :pointer(1), false             => [:aim, :press, :let_go, :drag_map]
  :keys, :keys, true                    => [:aim, :let_go]
  :keys, :pointer(1), true              => []
  :pointer(1, false), :pointer(1), true => [:aim, :press, :let_go]
  :pointer(1, false), :pointer(2), true => []
  :pointer(1, true), :keys, true        => [:let_go]
}

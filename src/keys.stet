// Which key gives which order.
import ./journey { Order }
import ./world { Activity }

// The six keys that march surround S on the keyboard as a hex's neighbors surround it.
pub table order_for(key: Char) -> Order? {
  'w'  => :spend_time(:march(:north_west))
  'e'  => :spend_time(:march(:north_east))
  'a'  => :spend_time(:march(:west))
  'd'  => :spend_time(:march(:east))
  'z'  => :spend_time(:march(:south_west))
  'x'  => :spend_time(:march(:south_east))
  's'  => :spend_time(:wait)
  'c'  => :spend_time(:camp)
  'f'  => :spend_time(:forage)
  'h'  => :spend_time(:search)
  'r'  => :guide
  else => none
}

pub table key_for(activity: Activity) -> Char {
  :march(:north_west) => 'w'
  :march(:north_east) => 'e'
  :march(:west)       => 'a'
  :march(:east)       => 'd'
  :march(:south_west) => 'z'
  :march(:south_east) => 'x'
  :wait               => 's'
  :camp               => 'c'
  :forage             => 'f'
  :search             => 'h'
}

claim every activity: Activity { order_for(key_for(activity)) == :spend_time(activity) }

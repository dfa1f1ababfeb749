// Which part of a map is looked at, and how closely.
part of board

// How many columns and rows of the screen a cell takes.
pub table Zoom | columns: Int | rows: Int {
  near         | 4            | 2
  far          | 2            | 1
}

// `pan` leads from the party to the middle of the picture.
pub data Camera { zoom: Zoom = :near, pan: Hex = hex.origin }

pub fn Camera.switch_zoom(edit self) {
  @zoom = if @zoom is :near { :far } else { :near }
}

pub fn Camera.move(edit self, offset: Hex) { @pan = @pan.plus(offset) }

// How far the walk has got.
import ../rules/walk { follow }
import ./house

const pace = 1600ms

// A walk that has been taken to its end stays there as the sketch changes.
const the_end = Int.max_value()

var wanted_moves = 0
var wants_to_play = false

pub live current = follow(house.planned.frame, @wanted_moves)
pub live is_playing = @wants_to_play and not @current.is_over()

fn move_to(moves: Int) {
  @wanted_moves = if moves > 0 and moves >= house.planned.moves() { the_end } else { max(moves, 0) }
}

pub fn go_to(moves: Int) {
  pause()
  move_to(moves)
}

pub fn step_by(moves: Int) { go_to(@current.moves() + moves) }
pub fn go_to_end() { go_to(the_end) }
pub fn pause() { @wants_to_play = false }

pub fn play() {
  move_to(if @current.is_over() { 1 } else { @current.moves() + 1 })
  @wants_to_play = true
}

task keep_playing {
  run while @is_playing

  loop {
    await sleep(pace)
    move_to(@current.moves() + 1)
  }
}

// Which screen is shown, and what each key does.
import extra/term_ui as ui
import extra/tui { Frame, Key, Mods, Style }
import ./account_screen
import ./bakery_screen
import ./bread { Bread }
import ./game { Game, Move, Stage }
import ./inspection_screen
import ./motion { Motion }
import ./paint
import ./week_screens

pub data App { game: Game, motion: Motion? = none, is_asking_to_quit: Bool = false }

// This runs again after every key or timer, so it changes the state only inside a handler.
pub fn show(edit app: App) {
  ui.with_size((columns, rows) => {
    fits = columns >= paint.width and rows >= paint.height
    ui.intercept_keys(event => event is :key(key, mods) and handle_key(edit app, key, mods, fits))
    if not fits {
      ui.text(small_terminal_message(app))
      pause_unseen_belt(edit app.game)
      return
    }

    if app.game.stage is :rolling and ui.every("belt", app.game.day.beat) { app.game.tick() }
    if app.motion is some(moving) and ui.every("motion", motion.frame_time) {
      app.motion = moving.next()
    }

    ui.canvas((edit frame) => {
      frame.put_frame(0, 0, paint.blank(columns, rows))
      frame.put_frame((columns - paint.width) / 2, (rows - paint.height) / 2, screen(app))
    })
  })
}

const quit_question = "Give up the week? Y quits, and any other key stays."

fn is_under_way(game: Game) -> Bool { game.stage is not :title | :week_over }

fn small_terminal_message(app: App) -> Text {
  if app.is_asking_to_quit { return quit_question }

  waiting = if is_under_way(app.game) { " Your week is waiting." } else { "" }
  "The bakery needs {paint.width} columns and {paint.height} rows.{waiting} Q quits."
}

// A view may change the state only in a handler, and `with_size` isn't one. So a timer that's due
// at once stands in for an event that says the terminal is too small.
fn pause_unseen_belt(edit game: Game) {
  if game.stage is :rolling and ui.after("pause", 1ms) { game.pause() }
}

// Returns whether the key is used up. Ctrl-C, Ctrl-Z and Ctrl-L have to go on to term_ui.
// Quitting works the same at any size, but the game is played only while it `fits` the terminal.
fn handle_key(edit app: App, key: Key, mods: Mods, fits: Bool) -> Bool {
  is_answer = replace(edit app.is_asking_to_quit, false)
  if key is :char('z') and mods is :ctrl { app.game.pause() }
  if mods is not :plain { return false }

  match key {
    :char('y' | 'Y') if is_answer => ui.quit()
    _ if is_answer => {}

    // Q is next to 1 and 2, so one slip of a finger mustn't end the week.
    :char('q' | 'Q') if is_under_way(app.game) => {
      app.game.pause()
      app.is_asking_to_quit = true
    }
    :char('q' | 'Q') => ui.quit()
    else => return fits and press(edit app, key)
  }

  true
}

// Returns whether the key is one of the game's.
fn press(edit app: App, key: Key) -> Bool {
  is_over = app.game.stage is :week_over
  match key {
    :char(' ') => match app.game.stage {
      :rolling => play(edit app, :chop)
      :inspection => app.game.leave_inspection()
      else => app.game.start_belt()
    }
    :char('1') | :left => choose_tray(edit app, :cob)
    :char('2') | :down => choose_tray(edit app, :bloomer)
    :char('3') | :right => choose_tray(edit app, :farmhouse)
    :char('x' | 'X') => play(edit app, :scrap)
    :char('p' | 'P') | :escape => app.game.pause()
    :enter => app.game.advance()
    :char('r' | 'R') if is_over => app.game = Game(app.game.seed)
    :char('n' | 'N') if is_over => app.game = Game(app.game.seed +% 1)
    else => return false
  }

  true
}

fn choose_tray(edit app: App, bread: Bread) {
  if app.game.stage is :morning {
    app.game.toggle_order(bread)
  } else {
    play(edit app, :flick(bread))
  }
}

fn play(edit app: App, move: Move) {
  if app.game.play(move) { app.motion = Motion { move } }
}

fn screen(app: App) -> Frame {
  game = app.game
  var frame = paint.blank(paint.width, paint.height)
  match game.stage {
    :title => week_screens.draw_title(edit frame)
    :morning | :stopped | :rolling | :paused => {
      bakery_screen.draw(edit frame, game)
      if app.motion is some(moving) { moving.draw(edit frame) }
    }
    :inspection => inspection_screen.draw(edit frame, game.latest_account())
    :account => account_screen.draw(edit frame, game.latest_account())
    :week_over => week_screens.draw_summary(edit frame, game)
  }

  if is_under_way(game) { week_screens.draw_header(edit frame, game) }
  (text, style) = bottom_line(app)
  paint.centered(edit frame, paint.height - 1, text, style)
  frame
}

fn bottom_line(app: App) -> (Text, Style) {
  if app.is_asking_to_quit {
    (quit_question, paint.doubtful)
  } else {
    (key_help(app.game.stage), paint.steel)
  }
}

const bakery_keys = "Space chop   1 2 3 or ← ↓ → flick   X bin   P pause   Q quit"

table key_help(stage: Stage) -> Str {
  :morning or :stopped or :rolling or :paused => bakery_keys
  :inspection                                 => "Space see the account   Q quit"
  :title or :account                          => "Enter go on   Q quit"
  :week_over                                  => "N new week   R same dough again   Q quit"
}

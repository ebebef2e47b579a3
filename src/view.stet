// What each key does.
import unicode
import extra/term_ui as ui
import extra/tui { Event, Key }
import ./chooser
import ./game { Action, Chooser, Departure, Game }
import ./help
import ./layout
import ./level
import ./screen

// This runs again after every key, so change the state only inside a handler.
pub fn show(edit played: Game) {
  ui.with_size((columns, rows) => {
    handle_keys(edit played, columns, rows)
    if played.has_quit { ui.quit() }
    if played.is_help_open {
      help.show()
    } else if played.chooser is some(open) and layout.has_room(played, columns, rows) {
      chooser.show(open)
    } else {
      ui.canvas((edit frame) => screen.draw(edit frame, played))
    }
  })
}

fn handle_keys(edit played: Game, columns: Int, rows: Int) {
  ui.intercept_keys(event => {
    wanted = action_for_event(played, event, columns, rows)
    if wanted is some(action)
        and (layout.has_room(played, columns, rows) or is_safe_unseen(played, action)) {
      played.act(action)
    } else {
      played.ignore_key()
    }

    wanted is not none
  })
}

fn action_for_event(played: Game, event: Event, columns: Int, rows: Int) -> Action? {
  match event {
    :key(:escape | :enter | :char('?' | 'q'), :plain) if played.is_help_open => :toggle_help
    _ if played.is_help_open => none
    :key(key, :plain) if played.chooser is some(open) => chooser_action_for(open, key)
    _ if played.chooser is not none => none
    :key(:char(typed), :plain)
      if played.question() is some(asked) and (unicode.is_letter(typed) or typed.is_digit()) =>
        answer_for(asked, typed)
    :key(:tab, :shift) => :previous_remark
    :key(:char('h'), :plain) => :hint(layout.page_count(played, columns, rows))
    :key(key, :plain) => action_for(played, key)
    else => none
  }
}

// A window that's too small doesn't show the tree, the chooser or a question about leaving.
fn is_safe_unseen(played: Game, action: Action) -> Bool {
  action is :toggle_help | :go_back
    or (action is :leave(:quit | :same_level | :jump(_)) | :confirm
      and not played.asks_before_leaving())
}

// At a question, a letter or a digit is only ever an answer.
fn answer_for(asked: Departure, typed: Char) -> Action {
  if asked.needs_yes() and typed == 'y' { :say_yes } else { :dismiss }
}

fn chooser_action_for(open: Chooser, key: Key) -> Action? {
  match key {
    :enter => :leave(:choose(open.draft))
    :escape => :close_chooser
    :char('?') => :toggle_help
    :char(digit) => :pick(try chooser.pattern_for(digit))
    else => none
  }
}

fn action_for(played: Game, key: Key) -> Action? {
  match key {
    :left => :move(:left)
    :right => :move(:right)
    :up => :move(:up)
    :down => :move(:down)
    :tab => :next_remark
    :char(' ') => :toggle_light
    :char('/') => :reverse_light
    :char('.') => :next_term
    :char(',') => :previous_term
    :enter => :confirm
    :escape => :dismiss
    :char('x') | :backspace | :delete => :clear
    :char('?') => :toggle_help
    :char('u') => :undo
    :char('U') => :redo
    :char('n') => :leave(:same_level)
    :char('<') => :go_back
    :char('q') => :leave(:quit)
    :char('0') => :open_chooser
    :char(digit) if digit.is_digit() =>
      :leave(:jump(level.numbered(try level.Number.of(try digit.to_digit(10)))))
    :char(letter) => {
      guest = try played.current.puzzle.party.guests.find_where(
        each_guest => each_guest.key() == letter.lower_ascii()
      )
      if letter == letter.lower_ascii() { :seat(guest) } else { :pencil(guest) }
    }
    else => none
  }
}

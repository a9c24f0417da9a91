Anywhere
  1 to 5     switch screens               u      undo
  ?          this page                    q      quit (changes are saved)

Board
  h j k l    move the cursor, as do the arrows, Home and End
  H L        move the scene a day earlier or later, as does Shift-arrow
  K J        move the scene up or down its day
  m          move the scene to any day
  !          go to the next scene that's impossible
  n e x      add, edit or remove a scene
  t          tag the scene with the states of its actors and sets
  N E X      add, edit or remove a filming day
  P          postpone the day, and slide later days along to a spare one
  a          approve the order, and save the daily sheets
  f          mark the next scene as filmed
  s          read the day's sheet
  i          bring in a breakdown from a spreadsheet, after a preview
  o          write every scene to a new breakdown, for a spreadsheet

  ✓ filmed    ✗ impossible    ! past its day's limit or a later day's call
  ↓ the minutes of moves and resets before a scene

Breakdowns
  A breakdown is a spreadsheet saved as "CSV UTF-8". Its headings are
  Episode, Scene, Title, Location and Minutes, and then any subjects. A
  subject's cell is a state, or "whole > smashed" for a change on camera.
  Add the episodes, subjects and states first. In the preview, c switches
  between cutting the scenes that have no row and keeping them.

States
  A subject is one thing that has to match, such as an actor's hair or a
  window. List its states in story order, and say how long each takes to
  make from the one before, and to undo. Skipping a state takes the time
  of every change on the way, unless you add a shortcut with its own time.
  Makeup washes off overnight. Hair and sets stay as they were left.

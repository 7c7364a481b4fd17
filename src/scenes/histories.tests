// Generated histories, which are checked against plain records of what was done.
import server/scenarios { read_file_bytes, run_command, start_command, wait }
import ../main { at_dawn }
import ./running { listed }
import ./skies { recent, recent_meteor }

// A plain record of all that the camera and the rangers did, which knows nothing of the program.
data History { end: Int, meteors: List<Int> = [], favorites: List<Int> = [], limit: Duration = 1m }

const first_filmed = 5020  // The folders change twenty frames later.

type Few = Int where 0 <= it <= 12
type Blocks = Int where 0 <= it <= 40
type Step = dull(Few) | meteor | favorite(back: Few) | age | thin(Blocks) | power_cut
type Steps = List<Step> where it.size <= 12

fn History.filmed(self) -> List<Int> { List.filled_by(@end - first_filmed, i => first_filmed + i) }

fn History.left(self) -> List<Int> { recent.kept(first_filmed, @end) }

fn History.treasures(self, meteors: [Int]) -> List<Int> {
  @filmed().filter(n => @favorites.has(n) or meteors.any(meteor => (meteor - n).abs() <= 3))
}

fn History.take_step(edit self, step: Step) {
  match step {
    :dull(count) => {
      recent.film(@end, @end + count)
      @end += count
    }
    :meteor => {
      recent.write(@end, recent_meteor(column: 4 * (@end % 8)))
      @meteors.push(@end)
      @end += 1
    }
    :favorite(back) => {
      number = @end - 1 - back
      is_there = @left().has(number)
      expect (run_command("favorite sky {recent.name(number)}").exit_code == 0) == is_there
      if is_there { @favorites.push(number) }
    }
    :age => if @limit == 1m {
      scenarios.move_clock(24h)
      @limit = 5m
    }
    :thin(blocks) => @expect_thinning_to(blocks)
    :power_cut => scenarios.power_loss()
  }
}

// A frame takes one block.
fn History.expect_thinning_to(self, blocks: Int) {
  result = run_command("thin sky --budget {4 * blocks}K")
  expect result.exit_code == if result.stderr.is_empty() { 0 } else { 3 }
  expect @left().size <= blocks or result.exit_code == 3

  judged = @meteors.filter(number => number + 3 < @end)
  expect result.stdout.contains(" {judged.size.with_noun("event", "events")};")
  expect result.stderr.contains("alone exceed") == (@treasures(judged).size > blocks)
}

// A meteor's earlier neighbors have to be there, though they may have been through a pass before it
// was filmed.
fn History.expect_nothing_lost(self) {
  left = @left()
  expect (@treasures(@meteors) + [first_filmed] + @filmed().last_items(6)).all(n => left.has(n))
  for i in 1..left.size {
    expect recent.taken(left[i]) - recent.taken(left[i - 1]) <= @limit
  }
}

test "no history of filming, marking, aging and thinning breaks a rule" (
  steps: Steps,
  is_watched: Bool,
) with scenarios {
  at_dawn(() => {
    scenarios.move_clock(7h)
    var history = History { end: first_filmed }
    history.take_step(:dull(12))
    var watching: scenarios.HostProcess? = none
    for step in steps + [Step.thin(0)] + steps {
      if step is :thin(_) | :power_cut and watching.take() is some(process) {
        process.signal(:kill)
        _ = process.wait_for_exit(1s)
      }

      history.take_step(step)
      if is_watched {
        if watching is none { watching = start_command("watch sky --budget 80K") }
        wait(1m)
        expect history.left().size <= 20 or watching?.stderr() != ""
      }

      history.expect_nothing_lost()
    }
  })
}

// A plain record of a review. A meteor is `found` once a pass has saved it. `around` is the
// current setting, and `reaches` has how far each found meteor protects, both counted in frames.
data Review {
  history: History,
  found: List<Int> = [],
  dismissed: List<Int> = [],
  around: Int = 0,
  reaches: Map<Int, Int> = Map(),
}

fn Review.spans(self, event: Int, number: Int) -> Bool { (event - number).abs() <= @reaches[event] }

type Act =
  | step(Step)
  | dismiss(back: Few, length: Few)
  | restore(back: Few, length: Few)
  | rewrite_last_meteor

type Acts = List<Act> where it.size <= 10

fn Review.act(edit self, act: Act) {
  match act {
    :step(:thin(_)) => @thin()
    :step(step) => @history.take_step(step)
    :dismiss(back, length) => @set("dismiss", back, length)
    :restore(back, length) => @set("restore", back, length)
    :rewrite_last_meteor => {
      number = @found.last() else return
      if @history.left().count(near => (near - number).abs() <= 3) < 7 { return }
      var file = read_file_bytes(recent.path(number)) else panic("it's one of the seven")
      file[file.size - 1] ^= 1
      recent.write(number, file)
      @dismissed.retain(other => other != number)

      // Only an event with the same span takes the saved one's place.
      if @reaches[number] != max(@around, 3) { @around = @reaches[number] }
      @thin()
    }
  }
}

fn Review.set(edit self, command: Str, back: Int, length: Int) {
  (first, last) = (@history.end - back - length, @history.end - back)
  chosen = @found.filter(number => first <= number <= last)
  earlier = @dismissed.size
  @dismissed.retain(number => not chosen.has(number))
  if command == "dismiss" { @dismissed.extend(chosen) }

  frames = @history.left()
  result = run_command("{command} sky {recent.name(first)}..{recent.name(last)}")
  expect result.stdout.contains(" {(@dismissed.size - earlier).abs()} event")
  expect result.exit_code == if chosen.is_empty() { 1 } else { 0 }
  expect @history.left() == frames
}

// Nothing that's wanted is lost, and whatever else stays is needed to bridge a gap.
fn Review.thin(edit self) {
  reach = max(@around, 3)
  @found = @history.meteors.filter(number => number + 3 < @history.end)
  for number in @found {
    if not @reaches.has(number) { @reaches[number] = reach }
  }

  // Any of the last three frames may turn out to be an event.
  wanted = @history.favorites + [first_filmed] + @history.filmed().last_items(3 + reach)
  protected = @found.filter(number => not @dismissed.has(number))
  held = @history.left().filter(n => wanted.has(n) or protected.any(event => @spans(event, n)))
  _ = run_command("thin sky --budget 0 --around {10 * @around}s")

  frames = @history.left()
  expect held.all(number => frames.has(number))
  for i in 1..frames.size {
    expect recent.taken(frames[i]) - recent.taken(frames[i - 1]) <= @history.limit
    expect held.has(frames[i])
      or recent.taken(frames[i + 1]) - recent.taken(frames[i - 1]) > @history.limit
  }
}

fn Review.sightings(self) -> List<Text> {
  var lines = List<Text>(), start = 0
  for i, last in @found {
    is_dismissed = @dismissed.has(last)
    if @found.get(i + 1) is some(next)
        and @spans(last, next)
        and @dismissed.has(next) == is_dismissed {
      continue
    }

    group = @found[start..i + 1]
    names = if i == start {
      recent.name(last)
    } else {
      "{recent.name(group[0])}..{recent.name(last)}"
    }

    frames = @history.left().count(number => group.any(event => @spans(event, number)))
    counts = "{group.size.with_noun("event", "events")}, {frames.with_noun("frame", "frames")}"
    lines.push("{names} {if is_dismissed { "dismissed" } else { "protected" }} streak, {counts}")
    start = i + 1
  }

  lines
}

// The acts take turns at the settings of `--around`.
fn check_review(acts: Acts, arounds: [Few]) {
  at_dawn(() => {
    scenarios.move_clock(7h)
    var review = Review { history: History { end: first_filmed } }

    // The first meteors are on both sides of the change of folders.
    opening: List<Step> = [:dull(12), :dull(6), :meteor, :dull(2), :meteor, :dull(4), :thin(0)]
    pass = [Act.step(:thin(0))]
    for i, act in opening.map(step => Act.step(step)) + acts + pass + acts + pass {
      review.around = arounds[i % arounds.size]
      review.act(act)
      expect listed() == review.sightings()
    }
  })
}

test "no history of dismissing, restoring and rewriting breaks a rule" (acts: Acts) with scenarios {
  check_review(acts, [0])
}

test "no history of reviewing breaks a rule, though the time around events changes" (
  acts: Acts,
  first: Few,
  rest: List<Few>,
) with scenarios {
  check_review(acts, [first] + rest)
}

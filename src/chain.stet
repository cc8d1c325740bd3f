// The puzzles, the objects that pass between them, and the order that those impose.
//
// A puzzle can only follow puzzles that were added before it. So there are no cycles, and one pass
// over the list sees every puzzle before, or after, all of those that depend on it.
import ./events { Object, Puzzle }
import ./signals { Condition, DesignError, State }

// How the director gets a team past a puzzle. The team gets what the puzzle gives, apart from what
// this removes.
pub data Shortcut {
  // The states to put props in, such as the one that opens the puzzle's box.
  moves: List<State> = [],
  // The objects that this puts out of the team's reach for good.
  removes: List<Object> = [],
}

pub data Bonus {
  // The states to put props in when it's offered.
  opens: List<State> = [],
  // How it's withdrawn if the team then runs short of time.
  shortcut: Shortcut = Shortcut {},
}

pub type Role =
  // The exit opens when all of these are solved.
  | required
  // It's in play from the start, and is skipped if the team runs short of time.
  | optional(Shortcut)
  // It's held back, and is offered if the team has time to spare.
  | bonus(Bonus)

internal fn Role.shortcut(self) -> read Shortcut? {
  match self {
    :required => none
    :optional(shortcut) => shortcut
    :bonus(bonus) => bonus.shortcut
  }
}

pub data PuzzlePlan {
  name: Text,
  // It's solved the first time that this holds, even if the team wasn't meant to be there yet.
  solved_when: Condition,
  // How long a team usually spends on it.
  takes: Duration,
  role: Role = :required,
  // Puzzles that come first, besides those that give what it needs.
  after: List<Puzzle> = [],
  needs: List<Object> = [],
  gives: List<Object> = [],
  // Each of these holds while one of its clues is available.
  clues: List<Condition> = [],
  // These are given in order, once each.
  hints: List<Text> = [],
}

// `leads_to` has the puzzles that wait for this one, and `follows` those that it waits for.
internal data Link { plan: PuzzlePlan, follows: List<u32>, leads_to: List<u32> = [] }

// An object with no source is in the room from the start.
internal data Item { name: Text, home: Text, source: u32? = none, needed_by: List<u32> = [] }

internal type Chain {
  internal readonly links: List<Link> = [],
  internal readonly items: List<Item> = [],
}
  // Each object lists every puzzle that needs it.
  claim every puzzle, link in @links {
    every object in link.plan.needs { lists_user(@items, object, puzzle) }
  }
  claim every link in @links { link.plan.takes > 0s }
  claim @links.size <= 1 << 32 and @items.size <= 1 << 32
  claim every item in @items {
    (every user in item.needed_by { user < @links.size })
      and if item.source is some(source) { source < @links.size }
  }
  claim every link in @links {
    if link.plan.role.shortcut() is some(shortcut) {
      every object in shortcut.removes { object.index < @items.size }
    }
  }
  claim every puzzle, link in @links {
    every object in link.plan.gives {
      @items.get(object.index) is some(item) and item.source is some(source) and source == puzzle
    }
  }

  // A puzzle follows each one that its plan makes it wait for, and those were added before it.
  claim every later, link in @links {
    (every earlier in link.follows { earlier < later })
      and (every earlier in link.plan.after { link.follows.has(earlier.index) })
      and every object in link.plan.needs {
        if @items.get(object.index)?.source is some(source) { link.follows.has(source) }
      }
  }

  // `leads_to` mirrors `follows`, repeats and all.
  claim every earlier, link in @links {
    (every later in link.leads_to { earlier < later < @links.size })
      and every later, other in @links {
        times(link.leads_to, later) == times(other.follows, earlier)
      }
  }

internal fn Chain.new() -> Chain { Chain {} }

internal fn Chain.add_object(edit self, name: Str, home: Str) -> Object {
  @items.push(Item { name, home })
  Object { index: u32(@items.size - 1) }
}

internal fn Chain.add_puzzle(edit self, plan: PuzzlePlan) -> Puzzle fails DesignError {
  claim if fails { identical(self, old self) }
  claim if succeeds {
    @links.size == old @links.size + 1
      and identical(@links[@links.size - 1].plan, plan)
      and every at, link in old @links { identical(@links[at].plan, link.plan) }
  }

  @check(plan)
  index = u32(@links.size)
  follows = @predecessors(plan)
  note_follower(edit @links, follows, index)
  note_source(edit @items, plan.gives, index)
  note_needs(edit @items, plan.needs, index)
  @links.push(Link { plan, follows })
  Puzzle { index }
}

internal fn Chain.shortcut_past(self, puzzle: Int) -> read Shortcut {
  proved require 0 <= puzzle < @links.size and @links[puzzle].plan.role is not :required

  @links[puzzle].plan.role.shortcut() else panic("only a required puzzle has no shortcut")
}

// Says of each puzzle whether it's vital: it's required, or a required one comes after it.
internal fn Chain.find_vital(self) -> List<Bool> {
  claim result.size == @links.size
  claim every puzzle, is_marked in result {
    if @is_vital(puzzle) { is_marked }
  }

  claim never panics

  var vital = List.filled(@links.size, false)
  for puzzle, link in reverse @links {
    invariant every later in puzzle..@links.size {
      if @is_vital(later) { vital[later] }
    }

    vital[puzzle] = link.plan.role is :required or link.leads_to.any(next => vital[next])
  }

  vital
}

// Says of each puzzle whether it's free to skip: it's optional, and its shortcut removes nothing
// that another vital puzzle needs. So that shortcut never has to wait.
internal fn Chain.find_free_to_skip(self, vital: [Bool]) -> List<Bool> {
  proved require vital.size == @links.size
  claim result.size == @links.size
  claim never panics

  // Each object's users are sifted once, however many shortcuts remove it.
  vital_users = @items.map(item => item.needed_by.filter(user => vital[user]))
  List.filled_by(@links.size, puzzle => {
    @links[puzzle].plan.role is :optional(shortcut)
      and shortcut.removes.all(object => vital_users[object.index].all(user => user == puzzle))
  })
}

// The order for a heap of puzzles, or of their turns, that gives the earliest first.
internal fn is_earlier(place: Int, other: Int) -> Bool { place < other }

fn note_follower(edit links: [Link], follows: [u32], follower: u32) {
  claim every at, link in links {
    identical(link.plan, (old links)[at].plan)
      and link.follows == (old links)[at].follows
      and (every later in link.leads_to {
        later == follower or (old links)[at].leads_to.has(later)
      })
      and every later in 0..=links.size {
        times(link.leads_to, later)
          == times((old links)[at].leads_to, later)
            + if later == follower { times(follows, at) } else { 0 }
      }
  }

  for done, earlier in follows {
    invariant every at, link in links {
      identical(link.plan, (old links)[at].plan)
        and link.follows == (old links)[at].follows
        and (every later in link.leads_to {
          later == follower or (old links)[at].leads_to.has(later)
        })
        and every later in 0..=links.size {
          times(link.leads_to, later)
            == times((old links)[at].leads_to, later)
              + if later == follower { times(follows[..done], at) } else { 0 }
        }
    }

    links[earlier].leads_to.push(follower)
  }
}

fn note_source(edit items: [Item], gives: [Object], source: u32) {
  claim every at, item in items {
    item.needed_by == (old items)[at].needed_by
      and item.source
        == if any object in gives { object.index == at } {
          some(source)
        } else {
          (old items)[at].source
        }
  }

  for object in gives { items[object.index].source = source }
}

fn note_needs(edit items: [Item], needs: [Object], user: u32) {
  claim every object in needs { lists_user(items, object, user) }
  claim every at, item in old items {
    every earlier in item.needed_by { items[at].needed_by.has(earlier) }
  }

  claim every at, item in items {
    item.source == (old items)[at].source
      and every other in item.needed_by { other == user or (old items)[at].needed_by.has(other) }
  }

  for object in needs { items[object.index].needed_by.push(user) }
}

spec fn lists_user(items: [Item], object: Object, puzzle: Int) -> Bool {
  object.index < items.size and any user in items[object.index].needed_by { user == puzzle }
}

internal spec fn times(puzzles: [u32], puzzle: Int) -> Int {
  puzzles.count(other => other == puzzle)
}

// Whether the designer's plans put one puzzle directly before another.
internal spec fn Chain.puts_before(self, earlier: Int, later: Int) -> Bool {
  first = @links.get(earlier) else return false
  second = @links.get(later) else return false
  (any puzzle in second.plan.after { puzzle.index == earlier })
    or any object in second.plan.needs { first.plan.gives.has(object) }
}

// Whether a puzzle is required, or the designer's plans put it before one that's vital.
internal spec fn Chain.is_vital(self, puzzle: Int) -> Bool {
  decreases @links.size - puzzle

  if not 0 <= puzzle < @links.size { return false }
  @links[puzzle].plan.role is :required
    or any later in puzzle + 1..@links.size { @puts_before(puzzle, later) and @is_vital(later) }
}

internal proof fn links_follow_plans(chain: Chain, earlier: Int, later: Int) {
  claim if chain.puts_before(earlier, later) {
    earlier < later
      and (any puzzle in chain.links[later].follows { puzzle == earlier })
      and any puzzle in chain.links[earlier].leads_to { puzzle == later }
  }
}

fn Chain.check(self, plan: PuzzlePlan) fails DesignError {
  claim if succeeds {
    plan.takes > 0s
      and (every puzzle in plan.after { puzzle.index < @links.size })
      and (every object in plan.needs { object.index < @items.size })
      and (if plan.role.shortcut() is some(shortcut) {
        every object in shortcut.removes { object.index < @items.size }
      })
      and every object in plan.gives {
        @items.get(object.index) is some(item)
          and item.source is none
          and item.needed_by.is_empty()
          and not plan.needs.has(object)
      }
  }

  if plan.takes <= 0s { fail :not_positive("the time that {plan.name} takes") }
  if plan.after.any(puzzle => puzzle.index >= @links.size) { fail :foreign_handle }
  @check_objects(plan.needs)
  @check_objects(plan.gives)
  if plan.role.shortcut() is some(shortcut) { @check_objects(shortcut.removes) }
  for object in plan.gives {
    item = @items[object.index]
    if item.source is not none { fail :given_twice(item.name) }
    if not item.needed_by.is_empty() or plan.needs.has(object) { fail :needed_too_soon(item.name) }
  }

  follows_bonus = @predecessors(plan).any(earlier => @links[earlier].plan.role is :bonus(_))
  if follows_bonus and plan.role is not :bonus(_) { fail :waits_for_bonus(plan.name) }
}

fn Chain.check_objects(self, objects: [Object]) fails DesignError {
  if objects.any(object => object.index >= @items.size) { fail :foreign_handle }
}

fn Chain.predecessors(self, plan: PuzzlePlan) -> List<u32> {
  claim every earlier in plan.after { result.has(earlier.index) }
  claim every object in plan.needs {
    if @items.get(object.index)?.source is some(source) { result.has(source) }
  }

  claim every earlier in result {
    earlier < @links.size or any puzzle in plan.after { puzzle.index == earlier }
  }

  plan.after.map(puzzle => puzzle.index)
    + plan.needs.filter_map(object => @items[object.index].source)
}

// Hands out definitions, by position, each as soon as the units that it names are known.
import ./syntax { Term }

pub type Agenda {
  pub readonly needs: List<List<Term>>,  // The terms of each definition.
  pub readonly known: Set<Text>,
  users: Map<Text, List<Int>>,
  waiting: List<Int>,  // How many of each definition's terms aren't known.
  ready: Deque<Int>,
}
  claim lists_users(@users, @needs)
  claim @waiting.size == @needs.size
  claim every at, terms in @needs { @waiting[at] == unknown_count(terms, @known) }
  claim every at in @ready.items() { 0 <= at < @waiting.size and @waiting[at] <= 0 }

spec fn mentions(terms: [Term], name: Str) -> Int { terms.count(term => term.name == name) }

spec fn unknown_count(terms: [Term], known: Set<Text>) -> Int {
  terms.count(term => not known.has(term.name))
}

spec fn listings(users: Map<Text, List<Int>>, name: Str, at: Int) -> Int {
  positions = users.get(name) else return 0
  positions.count(each => each == at)
}

spec fn lists_users(users: Map<Text, List<Int>>, needs: [List<Term>]) -> Bool {
  every at, terms in needs {
    every name: Text { listings(users, name, at) == mentions(terms, name) }
  }
}

// Whether every unit that a definition names is known.
pub spec fn Agenda.is_workable(self, at: Int) -> Bool {
  0 <= at < @needs.size and every term in @needs[at] { @known.has(term.name) }
}

// Whether `next` is yet to hand out a definition, once it's workable.
pub spec fn Agenda.owes(self, at: Int) -> Bool {
  0 <= at < @waiting.size and (@waiting[at] > 0 or @ready.items().has(at))
}

pub fn Agenda.new(take needs: List<List<Term>>) -> Agenda {
  claim result.needs == needs and result.known.is_empty()
  claim every at in 0..needs.size { result.owes(at) }

  waiting = needs.map(terms => Int(terms.size))
  var ready = Deque<Int>()
  for at, count in waiting {
    invariant every each in 0..at { waiting[each] != 0 or ready.items().has(each) }

    if count == 0 { ready.push_back(at) }
  }

  Agenda { users: users_of(needs), needs, known: Set(), waiting, ready }
}

// For each unit, the positions of the definitions that name it, once for each time that they do.
fn users_of(needs: [List<Term>]) -> Map<Text, List<Int>> {
  claim lists_users(result, needs)

  var users = Map<Text, List<Int>>()
  for at, terms in needs {
    invariant every each in 0..needs.size {
      every name: Text {
        listings(users, name, each) == if each < at { mentions(needs[each], name) } else { 0 }
      }
    }

    add_user(edit users, terms, at)
  }

  users
}

fn add_user(edit users: Map<Text, List<Int>>, terms: [Term], at: Int) {
  claim every name: Text {
    every each: Int {
      listings(users, name, each)
        == listings(old users, name, each) + if each == at { mentions(terms, name) } else { 0 }
    }
  }

  for done, term in terms {
    invariant every name: Text {
      every each: Int {
        listings(users, name, each)
          == listings(old users, name, each)
            + if each == at { mentions(terms[..done], name) } else { 0 }
      }
    }

    users.get_or_insert(term.name, []).push(at)
  }
}

pub fn Agenda.next(edit self) -> Int? {
  claim @needs == old @needs and identical(@known, old @known)
  claim if result is some(at) { @is_workable(at) }
  claim every at in 0..@needs.size {
    if (old self).owes(at) { @owes(at) or result == at }
  }

  claim if result is none {
    every at in 0..@needs.size { not (@owes(at) and @is_workable(at)) }
  }

  @ready.pop_front()
}

pub fn Agenda.mark_known(edit self, name: Str) {
  claim @needs == old @needs
  claim every each: Text { @known.has(each) == (each == name or (old @known).has(each)) }
  claim every at in 0..@needs.size {
    if (old self).owes(at) { @owes(at) }
  }

  if @known.has(name) { return }
  @known.add(name)
  prove every terms in @needs {
    unknown_count(terms, @known) == unknown_count(terms, old @known) - mentions(terms, name)
  }

  users = @users.get(name) else return
  for done, user in users {
    invariant @waiting.size == @needs.size
    invariant every at in 0..@needs.size {
      @waiting[at] == (old @waiting)[at] - users[..done].count(each => each == at)
    }

    invariant every at in @ready.items() { 0 <= at < @waiting.size and @waiting[at] <= 0 }
    invariant every at in 0..@needs.size {
      if (old self).owes(at) { @waiting[at] > 0 or @ready.items().has(at) }
    }

    @waiting[user] -= 1
    if @waiting[user] == 0 { @ready.push_back(user) }
  }
}

// What a correction does to a history, for the claims about trips.
part of history

// Each soak begins as the hauls before it left the string.
pub proof fn soaks_follow_hauls(history: History, count: Size) {
  require count <= history.soaks.size
  claim left_by(history.first, history.hauls()[..count])
    == if count < history.soaks.size { some(history.soaks[count].setting) } else { history.now() }

  if count > 0 { soaks_follow_hauls(history, count - 1) }
}

// A haul that's written in finds the string just as `before` said that it lay that morning.
pub proof fn haul_finds_string_as_it_lay(was: History, dropped: Day?, haul: Haul, now: History) {
  require now.first == was.first and now.hauls() == corrected(was.hauls(), dropped, haul)
  claim was.before(haul.day, ignored: dropped) is some(setting)
    and now.soaks.has(Soak { setting, haul })

  spec earlier = was.hauls().filter(it => it.day < haul.day and it.day != dropped)
  soaks_follow_hauls(now, earlier.size)
}

// On any day after its last haul, a string lies as that haul left it, and can be hauled again.
pub proof fn lies_as_last_left(history: History, day: Day) {
  claim if history.now() is some(setting) and setting.day < day {
    history.before(day) == setting and every haul in history.hauls() { haul.day < day }
  }

  claim every haul: Haul {
    if haul.day == day and history.now() is some(setting) and can_end(setting, haul) {
      could_happen(history.first, corrected(history.hauls(), none, haul))
    }
  }

  spec hauls = history.hauls()
  if history.now() is some(setting) and setting.day < day {
    prove every i, soak in history.soaks { history.first.day < soak.haul.day <= setting.day } by {
      days_rise(history, i, history.soaks.size - 1)
    }

    prove every count in 0..=hauls.size {
      left_by(history.first, hauls[..count])
        == if count < hauls.size { some(history.soaks[count].setting) } else { history.now() }
    } by {
      soaks_follow_hauls(history, count)
    }

    prove hauls.filter(it => it.day < day) == hauls and hauls.filter(it => it.day >= day) == []
  }
}

proof fn days_rise(history: History, earlier: Size, later: Size) {
  require earlier <= later < history.soaks.size
  claim history.first.day < history.soaks[earlier].haul.day <= history.soaks[later].haul.day

  if earlier < later {
    days_rise(history, earlier, later - 1)
  } else if later > 0 {
    days_rise(history, later - 1, later - 1)
  }
}

proof fn change_has_two_parts(day: Day, hauls: [Haul], dropped: Day?, added: Haul?) {
  spec undone = hauls.sum(haul => if haul.day == dropped { haul.added - haul.lost } else { 0 })
  spec gained = if added is some(new) and new.day < day { new.added - new.lost } else { 0 }
  spec taken = if dropped is some(gone) and gone < day { undone } else { 0 }
  claim change_by(day, hauls, dropped, added) == gained - taken

  spec kept = hauls.filter(it => it.day != dropped)
  prove gained_by(day, kept) == gained_by(day, hauls) - taken
  if added is some(new) {
    spec earlier = hauls.filter(it => it.day < new.day and it.day != dropped)
    spec later = hauls.filter(it => it.day >= new.day and it.day != dropped)
    prove gained_by(day, earlier) + gained_by(day, later) == gained_by(day, kept)
  }
}

// A correction changes another haul's count just when `recounts` says so, and by as much.
pub proof fn recounts_are_true(
  was: History,
  dropped: Day?,
  added: Haul?,
  now: History,
  from: Size,
  to: Size,
) {
  require now.first == was.first and now.hauls() == corrected(was.hauls(), dropped, added)
  require from < was.soaks.size and to < now.soaks.size
  require was.soaks[from].haul == now.soaks[to].haul and was.soaks[from].haul.day != dropped

  spec day = was.soaks[from].haul.day
  spec change = now.soaks[to].pots() - was.soaks[from].pots()
  claim was.recounts(dropped, added).any(it => it.day == day) == (change != 0)
  claim every it in was.recounts(dropped, added) {
    if it.day == day { it.pots == change }
  }

  pots_go_by_date(was, from)
  pots_go_by_date(now, to)
}

proof fn pots_go_by_date(history: History, index: Size) {
  require index < history.soaks.size
  claim history.soaks[index].setting.pots
    == history.first.pots + gained_by(history.soaks[index].haul.day, history.hauls())

  spec hauls = history.hauls()
  spec day = hauls[index].day
  soaks_follow_hauls(history, index)
  prove every i in 0..index { hauls[i].day < day }
  prove every i in index..hauls.size { hauls[i].day >= day }
  prove gained_by(day, hauls[index..]) == 0
}

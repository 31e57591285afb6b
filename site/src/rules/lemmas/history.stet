// What a correction does to a history, for the claims about trips.
part of history

// Each soak begins as the hauls before it left the string.
pub proof fn soaks_follow_hauls(history: History, count: Size) {
  require count <= history.soaks.size
  claim left_by(history.first, history.hauls()[..count])
    == if count < history.soaks.size { some(history.soaks[count].setting) } else { history.now() }

  if count > 0 { soaks_follow_hauls(history, count - 1) }
}

// A haul that's written in finds the string just as `before` said that it lay that morning.
pub proof fn haul_finds_string_as_it_lay(was: History, dropped: Day?, haul: Haul, now: History) {
  require now.first == was.first and now.hauls() == corrected(was.hauls(), dropped, haul)
  claim was.before(haul.day, ignored: dropped) is some(setting)
    and now.soaks.has(Soak { setting, haul })

  spec earlier = was.hauls().filter(it => it.day < haul.day and it.day != dropped)
  soaks_follow_hauls(now, earlier.size)
}

// On any day after its last haul, a string lies as that haul left it, and can be hauled again.
pub proof fn lies_as_last_left(history: History, day: Day) {
  claim if history.now() is some(setting) and setting.day < day {
    history.before(day) == setting and every haul in history.hauls() { haul.day < day }
  }

  claim every haul: Haul {
    if haul.day == day and history.now() is some(setting) and can_end(setting, haul) {
      could_happen(history.first, corrected(history.hauls(), none, haul))
    }
  }

  spec hauls = history.hauls()
  if history.now() is some(setting) and setting.day < day {
    prove every i, soak in history.soaks { history.first.day < soak.haul.day <= setting.day } by {
      days_rise(history, i, history.soaks.size - 1)
    }

    prove every count in 0..=hauls.size {
      left_by(history.first, hauls[..count])
        == if count < hauls.size { some(history.soaks[count].setting) } else { history.now() }
    } by {
      soaks_follow_hauls(history, count)
    }

    prove hauls.filter(it => it.day < day) == hauls and hauls.filter(it => it.day >= day) == []
  }
}

proof fn days_rise(history: History, earlier: Size, later: Size) {
  require earlier <= later < history.soaks.size
  claim history.first.day < history.soaks[earlier].haul.day <= history.soaks[later].haul.day

  if earlier < later {
    days_rise(history, earlier, later - 1)
  } else if later > 0 {
    days_rise(history, later - 1, later - 1)
  }
}

type Few = Int where 0 <= it < 4

test "the first alarm is the one that a look at every consumer finds" (changes: List<(Few, Few?)>) {
  var agenda = Agenda(4), alarms = List<Alarm>()
  for (consumer, second) in changes {
    due = second.map(count => count * 1s)
    agenda.set(consumer, due)
    alarms.retain(alarm => alarm.consumer != consumer)
    if due is some(time) { alarms.push(Alarm { time, consumer }) }
    expect agenda.first() == alarms.min_by(alarm => (alarm.time, alarm.consumer))
  }
}

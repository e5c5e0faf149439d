// Plays the outside from a scenario's script. Real devices would replace just this module.
import tasks
import ./outside { Outside }
import ./scenario { Reply, Script }

// The lines that no call has consumed yet.
pub shared port Lines = Script { next_batch, next_look, next_join, next_publish, stop_delay }

pub data Player {}

pub Player is Outside {
  fn read_feed(self) -> Outside.read_feed { :ok(play(Lines.next_batch()) else return :canceled) }

  fn look(self, scan: Str) -> Outside.look {
    :ok(play(Lines.next_look(scan)) else return :canceled)
  }

  fn join(self, first: Str, second: Str) -> Outside.join {
    :ok(play(Lines.next_join(first, second)) else return :canceled)
  }

  fn publish(self, name: Str) -> Outside.publish {
    :ok(play(Lines.next_publish(name)) else return :canceled)
  }

  fn wait_for_operator(self) -> Outside.wait_for_operator {
    if tasks.sleep(Lines.stop_delay()) is :woke { :stop } else { :canceled }
  }
}

// Waits for the reply's answer. Returns none if the caller gives up first.
fn play<T>(take reply: Reply<T>) -> T? {
  :after(delay, answer) = take reply else {
    _ = tasks.sleep(forever)
    return none
  }

  // Even a sleep of no time lets the other tasks run, so instant calls can't starve them. But
  // however long those take, an answer that was due at once hasn't missed its deadline.
  if tasks.sleep(delay) is :woke or delay == 0s { answer } else { none }
}

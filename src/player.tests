import sim
import ./scenario

fn script(text: Str) -> Script { scenario.parse(text).script }

test "each call consumes the next line for its own arguments, and then gets the default" {
  lines =
    script("look a 0 fail\nlook b 0 reject\nlook a 0 reject\njoin a b 0 reject\npublish x 0 fail")
  with Lines = lines, Outside = Player {} {
    expect [Outside.look("a"), Outside.look("a"), Outside.look("a")]
      == [:ok(:failed), :ok(:reject), :ok(:pass)]
    expect [Outside.join("b", "a"), Outside.join("a", "b")] == [:ok(:pass), :ok(:reject)]
    expect [Outside.publish("x"), Outside.publish("x")] == [:ok(:failed), :ok(:published)]
    expect Outside.read_feed() == :ok(:end)
  }
}

test "a call takes its time, and a deadline frees it at once" {
  sim.set_max_delay(0ms)
  with Lines = script("batch 300 fail\nbatch 0 silence\nbatch 501 ok"), Outside = Player {} {
    start = Clock.monotonic()
    expect tasks.limit_waits(500ms, () => Outside.read_feed()) == :ok(:failed)
    expect tasks.limit_waits(500ms, () => Outside.read_feed()) == :timed_out
    expect tasks.limit_waits(500ms, () => Outside.read_feed()) == :timed_out
    expect Clock.monotonic() - start == 1300ms
    expect tasks.limit_waits(24h, () => Outside.wait_for_operator()) == :timed_out
  }
}

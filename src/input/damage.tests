// Gives each reader a good file with one byte changed, or with its end cut off.
import ../scenes/files { two_days }
import ./plan
import ./tables

type Input = plan | wind | traffic | ferry

test "a damaged file is read or refused, and never crashes the reader" (
  input: Input,
  position: u16,
  new_byte: u8?,
) {
  good = two_days()
  var bytes = copy match input {
    :plan => good.plan.bytes
    :wind => good.wind.bytes
    :traffic => good.traffic.bytes
    :ferry => good.ferry.bytes
  }

  index = Int(position) % bytes.size
  if new_byte is some(byte) { bytes[index] = byte } else { bytes.truncate(index) }
  text = bytes.utf8_lossy()
  {
    match input {
      :plan => _ = plan.read_plan(text).policies.map(entry => entry.policy())
      :wind => _ = tables.read_wind(text, 10)
      :traffic => _ = tables.read_traffic(text)
      :ferry => _ = tables.read_cancellations(text)
    }
  } catch refusal {
    expect not refusal.message.is_empty()
  }
}

// So many orders of today's mixes nearly tie for this depot that they can't all be ruled out. The
// built program has to give up and name it.

import exec
import /src/demand { Chain, Need, Store, Units }
import ./audit { Request }
import ./scripts { insist, prepare }

fn main() {
  current: List<List<Units>> = [
    [0, 0, 0, 0, 0, 0, 24, 0, 0],
    [6, 0, 0, 6, 0, 0, 0, 0, 12],
    [8, 0, 0, 0, 0, 0, 0, 8, 8],
    [0, 6, 0, 0, 12, 0, 0, 6, 0],
    [0, 0, 0, 0, 4, 8, 4, 4, 4],
    [0, 0, 0, 12, 12, 0, 0, 0, 0],
    [0, 0, 12, 0, 0, 6, 6, 0, 0],
    [6, 0, 12, 0, 0, 6, 0, 0, 0],
  ]
  wanted: List<Units> = [
    832_525, 669_999, 824_545, 876_565, 978_383, 992_727, 376_767, 507_070, 485_050,
  ]
  stores: List<Store> = [
    Store { name: "Kiosk", needs: wanted.map(_ => Need { wanted: 8 }) },
    Store { name: "Depot", needs: wanted.map(units => Need { wanted: units }) },
  ]
  request = Request {
    chain: Chain { flavors: List.filled_by(wanted.size, at => "味{at}"), stores },
    size: 24,
    max_mixes: current.size,
    current,
    current_names: List.filled_by(current.size, at => "old{at}"),
  }

  ended = exec.run(prepare(request), timeout: 2m)
  message = "cartons: with the current mixes, finding the closest order for Depot takes too long. Raise --effort, or leave out --current\n"
  insist(
    ended.status == :exited(1) and ended.unchecked_output.is_empty(),
    "exit code 1, and no report",
  )
  insist(ended.error.utf8_lossy() == message, message)
}

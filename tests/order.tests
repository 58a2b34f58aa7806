// A matrix may set a call's crosspoints one at a time, so whatever turns one off has to come first.

import intercom { Matrix, press, rehearse, release, wait }
import ./helpers/hearing { listed }
import ./helpers/layouts { booth, commentator }

with intercom

test "after an outage, the commentator is cut from the producer before he's put back on air" {
  rehearse(booth, () => {
    Matrix.is_down = true
    press(commentator)
    release(commentator)
    earlier = Matrix.set.calls.size
    Matrix.is_down = false
    wait(1s)
    expect Matrix.set.calls[earlier..].map(call => listed(call.args.levels))
      == [["commentator to producer off", "commentator to air on"]]
  })
}

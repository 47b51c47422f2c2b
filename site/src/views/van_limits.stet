import ../rules/van { Room }
import ../saved
import ./choice { Choices, Option }

const rooms: [Room] = [1, 2, 3]

pub view VanLimits() {
  <section class="panel" aria-label="The van">
    <h2>"The van"</h2>
    <Choices legend="Room aboard for">
      for room in rooms {
        <Option
          group="room"
          label={room.with_noun("pet", "pets")}
          is_chosen={saved.limits.room == room}
          on.choose={saved.change_limits(it => it.room = room)}
        />
      }
    </Choices>
    <label>
      <input
        type="checkbox"
        role="switch"
        checked={saved.limits.can_bathe_while_drying}
        on.change={saved.change_limits(it => it.can_bathe_while_drying = checked)}
      />
      "Enough power to bathe one pet while another dries"
    </label>
  </section>
}

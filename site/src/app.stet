import ./art/furniture { Cabinet, Chair, TeaTable }
import ./art/people { Person, Pose }
import ./art/rooms { Backdrop }
import ./rules/house { Room }
import ./rules/party { Guest }

// For now, the page is a model sheet of each room, before and after it has been disturbed.
view Page() {
  <main class="light comic-page">
    for is_disturbed in [false, true] {
      for index, room in Room.all key index {
        <svg class="ink" viewBox="0 0 400 300" role="img" aria-label={room.title}>
          <Backdrop room={room}/>
          <TeaTable pairs={if is_disturbed { 1 + index % 3 } else { 0 }} is_steaming={true}/>
          <Chair is_moved={is_disturbed}/>
          <Cabinet room={room} is_open={is_disturbed} has_decoy={is_disturbed}/>
          for slot in 0..3 {
            <g transform="translate({130 + slot * 75} 272)">
              <Person
                guest={Guest.all[index]}
                pose={Pose.all[slot + if is_disturbed { 3 } else { 0 }]}
              />
            </g>
          }
        </svg>
      }
    }
  </main>
}

// The first screen.
import icons { Icon }
import ../../src/account
import ./layout { Shell }

view HomeScreen() at "/" in Shell {
  live me = await Server.account.me()

  if @me.is_storekeeper or @me.ward is not none {
    <h1>{@me.ward?.details.name else "Recalls"}</h1>
    <p class="empty">"No batch is being recalled."</p>
  } else {
    <div class="empty">
      <Icon name={icons.hourglass}/>
      <h1>"You aren't on a ward yet"</h1>
      <p>"Ask the storeroom to put you on yours. Its recalls will then appear here."</p>
    </div>
  }
}

// The first screen.
import ../../src/home
import ./board { DeskBoard }
import ./layout { Shell }

view HomeScreen() at "/" in Shell {
  live home = await Server.home.get()

  match @home {
    :desk(board) => <DeskBoard board={board}/>
    :unlinked => <p class="empty">
      "Your account isn't tied to anyone on the crew list. Ask a supervisor."
    </p>
  }
}

// The first screen.
import ../../src/home
import ./board { DeskBoard }
import ./layout { Shell }
import ./own_trips { MyCalls }

view HomeScreen() at "/" in Shell {
  live home = await Server.home.get()

  match @home {
    :desk(board) => <DeskBoard board={board}/>
    :crew(own) => <MyCalls own={own}/>
    :unlinked => <p class="empty">
      "Your account isn't tied to anyone on the crew list. Ask a supervisor."
    </p>
  }
}

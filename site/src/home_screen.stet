// The first screen.
import ../../src/notices
import ./layout { Shell }
import ./notice_board { NoticeBoard }

view HomeScreen() at "/" in Shell {
  live board = await Server.notices.board()

  <NoticeBoard board={@board}/>
}

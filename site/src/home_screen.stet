// The first screen, which depends on who has signed in.
import ../../src/account
import ./client_home { ClientHome }
import ./layout { Shell }

view Home() at "/" in Shell {
  live me = await Server.account.me()

  if @me.role is :client { <ClientHome name={@me.name}/> } else { <a href="/rounds">"Rounds"</a> }
}

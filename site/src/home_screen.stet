// The first screen, which depends on who has signed in.
import ../../src/account
import ./client_home { ClientHome }
import ./layout { Shell }
import ./manager_home { ManagerHome }

view Home() at "/" in Shell {
  live me = await Server.account.me()

  if @me.role is :client { <ClientHome name={@me.name}/> } else { <ManagerHome/> }
}

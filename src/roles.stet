// Who may do what. Each token in TOKENS is listed under the name of its role.
import net
import server/auth_throttle
import server/config
import ./protocol { Request }
import ./refusal { Refusal }

pub type Role = animator | stage | compositor

pub fn read_tokens() -> config.Tokens {
  tokens = config.tokens_from_env("TOKENS")
  if tokens.names().any(name => Role.from_name(name) is none) {
    fail config.exit_error(2, "each name in TOKENS has to be animator, stage or compositor")
  }

  tokens
}

pub fn sign_in(socket: net.Conn, token: Str, tokens: config.Tokens) -> Role {
  :valid(name) = auth_throttle.verify_token_text(socket, token, tokens) else fail Refusal.denied
  Role.from_name(name) else panic("read_tokens has checked the names")
}

// `role` is none until the client has signed in.
pub fn allows(role: Role?, request: Request) -> Bool {
  match request {
    :auth(_) => true
    :sheet(_, _) | :prune(_, _, _) => role == :animator
    :offer(_, _) | :offered(_) | :withdraw(_, _) | :pull(_) => role == :stage
    :pin(_, _, _) => role == :compositor
    :history(_) | :show(_) | :status(_) | :wait(_, _, _) | :fetch(_, _) | :get(_, _) =>
      role is not none
  }
}

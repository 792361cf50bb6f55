// These let other modules' tests act as a client without a connection.

pub fn fake_supervisor(name: Name) -> Supervisor { Supervisor { name } }

// The fixed texts that teach the game.
pub const welcome = """
  THE HYDRA ORDERS LUNCH
  Type join NAME to sit down, or help for the commands.
  """

pub const commands = """
  join NAME [TABLE]  sit down at a table, which is "lunch" unless you name another
  look               see how things stand
  say MESSAGE        talk to the table
  leave              get up from the table
  quit               disconnect
  """

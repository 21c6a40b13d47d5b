// One office, and an app that it gets at noon. The tests add the rest of their scenarios.

pub const lisbon = """
  office lisbon
    reviewer ana speaks en knows privacy
  app maps
    check policy language en specialty privacy covers sdk takes 1h
  12:00 submit maps to lisbon

  """

pub const tokyo = "office tokyo\nreviewer ken speaks en knows privacy\n"

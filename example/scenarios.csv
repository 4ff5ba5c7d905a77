scenario,closed_road
all open,
storm surge,Causeway
river flood,North Bridge
river flood,Ford Lane

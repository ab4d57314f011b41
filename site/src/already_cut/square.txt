/#clock=eyJyZWNpcGUiOnsid29yZGluZyI6eyJob3VybHkiOlt7ImZyb20iOjAsInNheWluZyI6Iml0IGlzIFtob3VyXSBvJ2Nsb2NrIn0seyJmcm9tIjo1LCJzYXlpbmciOiJpdCBpcyBmaXZlIHBhc3QgW2hvdXJdIn0seyJmcm9tIjoxMCwic2F5aW5nIjoiaXQgaXMgdGVuIHBhc3QgW2hvdXJdIn0seyJmcm9tIjoxNSwic2F5aW5nIjoiaXQgaXMgYSBxdWFydGVyIHBhc3QgW2hvdXJdIn0seyJmcm9tIjoyMCwic2F5aW5nIjoiaXQgaXMgdHdlbnR5IHBhc3QgW2hvdXJdIn0seyJmcm9tIjoyNSwic2F5aW5nIjoiaXQgaXMgdHdlbnR5IGZpdmUgcGFzdCBbaG91cl0ifSx7ImZyb20iOjMwLCJzYXlpbmciOiJpdCBpcyBoYWxmIHBhc3QgW2hvdXJdIn0seyJmcm9tIjozNSwic2F5aW5nIjoiaXQgaXMgdHdlbnR5IGZpdmUgdG8gW25leHRdIn0seyJmcm9tIjo0MCwic2F5aW5nIjoiaXQgaXMgdHdlbnR5IHRvIFtuZXh0XSJ9LHsiZnJvbSI6NDUsInNheWluZyI6Iml0IGlzIGEgcXVhcnRlciB0byBbbmV4dF0ifSx7ImZyb20iOjUwLCJzYXlpbmciOiJpdCBpcyB0ZW4gdG8gW25leHRdIn0seyJmcm9tIjo1NSwic2F5aW5nIjoiaXQgaXMgZml2ZSB0byBbbmV4dF0ifV0sInNwYW5zIjpbXSwiaG91cl9uYW1lcyI6WyJ0d2VsdmUiLCJvbmUiLCJ0d28iLCJ0aHJlZSIsImZvdXIiLCJmaXZlIiwic2l4Iiwic2V2ZW4iLCJlaWdodCIsIm5pbmUiLCJ0ZW4iLCJlbGV2ZW4iXX0sInNoYXBlIjoic3F1YXJlIiwibmFtZXMiOltdLCJzZWVkIjowfSwiZmluaXNoIjoiaW5rIn0

ITHISFATEN
QUARTERNCN
TWENTYHALF
FIVETPASTO
TWELVEONEN
TWOTHREETT
FOURSIXTEN
SEVENEIGHT
NINELEVENT
OCLOCKFIVE

da3a64aaa9e6756ab79b3eb66365f0ae482fef020349e234ae6cc64eec5cf830

/#clock=eyJyZWNpcGUiOnsid29yZGluZyI6eyJob3VybHkiOlt7ImZyb20iOjEwLCJzYXlpbmciOiJnb25lIFtob3VyXSJ9LHsiZnJvbSI6MzUsInNheWluZyI6Im5vdCB5ZXQgW25leHRdIn0seyJmcm9tIjo1Miwic2F5aW5nIjoiW25leHRdIGlzaCJ9XSwic3BhbnMiOlt7ImZyb20iOjk2MCwidW50aWwiOjEwMjAsInNheWluZyI6ItGH0LDQuSDQtNC-IFtuZXh0XT8_PyJ9LHsiZnJvbSI6OTkwLCJ1bnRpbCI6MTA1MCwic2F5aW5nIjoiY2Fmw6kgfn5-IGNyw6htZSJ9LHsiZnJvbSI6MTQxMCwidW50aWwiOjE1LCJzYXlpbmciOiJzb3YgZ29kdCwgU8O4cmVuIn1dLCJob3VyX25hbWVzIjpbInR3ZWx2ZSIsIm9uZSIsInR3byIsInRocmVlIiwiZm91ciIsImZpdmUiLCJzaXgiLCJzZXZlbiIsImVpZ2h0IiwibmluZSIsInRlbiIsImVsZXZlbiJdfSwic2hhcGUiOiJyb3VuZCIsIm5hbWVzIjpbIlpvw6siLCLQltC10L3RjyJdLCJzZWVkIjoxMH0sImZpbmlzaCI6Im9jZWFuIn0

....GONE....
...NOTЧАЙ...
..YETGONEG..
.TWOTHREEДО.
FOURFIVESIXM
SEVENEIGHTEN
NINELEVENSOV
TWELVEWISHHR
.GODTËSØREN.
..ЖЕНЯCAFÉ..
...CRÈMEH...
....ZOËN....

9be0ec1bf8e13c0f5ca3e2164ad217827ad9f9de26f36be415acc19df068df7b

/#clock=eyJyZWNpcGUiOnsid29yZGluZyI6eyJob3VybHkiOlt7ImZyb20iOjMsInNheWluZyI6ImVzIGlzdCBrdXJ6IG5hY2ggW2hvdXJdIn0seyJmcm9tIjoxMSwic2F5aW5nIjoiZXMgaXN0IHZpZXJ0ZWwgbmFjaCBbaG91cl0ifSx7ImZyb20iOjIwLCJzYXlpbmciOiJlcyBpc3QgZ2xlaWNoIGhhbGIgW25leHRdIn0seyJmcm9tIjoyOCwic2F5aW5nIjoiZXMgaXN0IGhhbGIgW25leHRdIn0seyJmcm9tIjozNCwic2F5aW5nIjoiZXMgaXN0IGt1cnogbmFjaCBoYWxiIFtuZXh0XSJ9LHsiZnJvbSI6NDEsInNheWluZyI6ImVzIGlzdCB2aWVydGVsIHZvciBbbmV4dF0ifSx7ImZyb20iOjUwLCJzYXlpbmciOiJlcyBpc3Qga3VyeiB2b3IgW25leHRdIn0seyJmcm9tIjo1OCwic2F5aW5nIjoiZXMgaXN0IFtuZXh0XSJ9XSwic3BhbnMiOlt7ImZyb20iOjkwMCwidW50aWwiOjk2MCwic2F5aW5nIjoiZXMgaXN0IFplaXQgZsO8ciBLdWNoZW4ifSx7ImZyb20iOjEzNTAsInVudGlsIjozMzAsInNheWluZyI6Imd1dGUgTmFjaHQifV0sImhvdXJfbmFtZXMiOlsienfDtmxmIiwiZWlucyIsInp3ZWkiLCJkcmVpIiwidmllciIsImbDvG5mIiwic2VjaHMiLCJzaWViZW4iLCJhY2h0IiwibmV1biIsInplaG4iLCJlbGYiXX0sInNoYXBlIjoiaG91c2UiLCJuYW1lcyI6WyJPbWEiLCJKw7xyZ2VuIl0sInNlZWQiOjExfSwiZmluaXNoIjoicGFwZXIifQ

...........
....ESR....
...ISTOMA..
.KURZEITKZ.
VIERTELÖVOR
NACHGLEICHJ
HALBGUTELFÜ
ZWÖLFÜNFÜRR
KUCHENACHTG
SECHSIEBENE
VIERZWEINSN
DREIZEHNEUN

f5ede970a46e94539e35897436889fcf48d0eb83e860fb3c0ac7044315065b0e

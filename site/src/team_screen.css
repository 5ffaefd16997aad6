.tray-title { overflow-wrap: anywhere }
small { display: block }

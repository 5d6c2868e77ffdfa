<?xml version="1.0" encoding="UTF-8"?>
<osm version="0.6">
  <node id="1" lat="52.5163" lon="13.3777"/>
  <node id="2" lat="52.5170" lon="13.3889"/>
  <node id="3" lat="52.5176" lon="13.3990"/>
  <node id="4" lat="52.5096" lon="13.3760"/>
  <node id="5" lat="52.5219" lon="13.4132"><tag k="amenity" v="bench"/></node>
  <node id="6" lat="52.5076" lon="13.3904"/>
  <way id="100"><nd ref="1"/><nd ref="2"/><nd ref="3"/><tag k="highway" v="primary"/></way>
  <way id="101"><nd ref="1"/><nd ref="4"/><nd ref="99"/><tag k="highway" v="footway"/></way>
</osm>

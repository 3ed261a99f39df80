{"type":"FeatureCollection","crs":{"type":"name","properties":{"name":"urn:ogc:def:crs:EPSG::28992"}},"features":[
{"type":"Feature","properties":{"kind":"Paving","name":"Yard"},"geometry":{"type":"Polygon","coordinates":[[[118797.57,452772.21],[118890.72,452795.43],[118877.66,452847.83],[118784.51,452824.6],[118797.57,452772.21]]]}},
{"type":"Feature","properties":{"kind":"Paving","name":"Car park"},"geometry":{"type":"Polygon","coordinates":[[[118907.22,452799.55],[118975.14,452816.48],[118962.07,452868.88],[118894.15,452851.94],[118907.22,452799.55]]]}},
{"type":"Feature","properties":{"kind":"Building","name":"School"},"geometry":{"type":"Polygon","coordinates":[[[118800.49,452777.06],[118833.48,452785.28],[118822.35,452829.92],[118789.36,452821.69],[118800.49,452777.06]],[[118804.86,452792.58],[118822.33,452796.93],[118817.97,452814.4],[118800.51,452810.04],[118804.86,452792.58]]]}},
{"type":"Feature","properties":{"kind":"Building","name":"Sports hall"},"geometry":{"type":"Polygon","coordinates":[[[118901.42,452835.2],[118946.05,452846.33],[118941.94,452862.83],[118897.3,452851.7],[118901.42,452835.2]]]}},
{"type":"Feature","properties":{"kind":"Building","name":"Bicycle shed"},"geometry":{"type":"Polygon","coordinates":[[[118864.53,452793.02],[118883.93,452797.86],[118882.0,452805.62],[118862.59,452800.79],[118864.53,452793.02]]]}},
{"type":"Feature","properties":{"kind":"Pond","name":"School pond"},"geometry":{"type":"Polygon","coordinates":[[[118863.34,452724.71],[118859.95,452736.38],[118855.71,452745.07],[118851.8,452749.85],[118848.43,452752.77],[118845.05,452755.39],[118841.74,452756.04],[118839.64,452751.75],[118839.81,452742.27],[118841.98,452730.73],[118844.9,452720.11],[118847.8,452710.42],[118851.03,452700.29],[118855.06,452690.62],[118859.3,452684.9],[118862.47,452685.53],[118864.0,452691.01],[118864.57,452697.93],[118864.96,452704.93],[118864.9,452713.51],[118863.34,452724.71]],[[118856.3,452722.95],[118853.8,452728.33],[118850.93,452731.79],[118849.92,452727.57],[118850.48,452721.5],[118852.76,452714.95],[118855.29,452714.33],[118857.11,452716.25],[118856.3,452722.95]]]}},
{"type":"Feature","properties":{"kind":"Culvert","name":"School culvert"},"geometry":{"type":"LineString","coordinates":[[118860.58,452693.1],[118875.1,452634.88]]}},
{"type":"Feature","properties":{"kind":"Pond","name":"Hall pond"},"geometry":{"type":"Polygon","coordinates":[[[118972.0,452762.1],[118968.7,452767.43],[118964.69,452769.92],[118960.54,452771.68],[118956.42,452770.0],[118955.33,452764.1],[118956.47,452758.23],[118958.16,452752.44],[118961.96,452747.82],[118966.35,452748.39],[118969.22,452751.77],[118971.68,452755.81],[118972.0,452762.1]]]}},
{"type":"Feature","properties":{"kind":"Culvert","name":"Hall culvert"},"geometry":{"type":"LineString","coordinates":[[118964.91,452754.15],[118987.65,452662.95]]}}
]}

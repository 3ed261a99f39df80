{"type":"FeatureCollection","crs":{"type":"name","properties":{"name":"urn:ogc:def:crs:EPSG::28992"}},"features":[
{"type":"Feature","properties":{"kind":"Water level area","name":"Zuidpolder","level":-1.85,"bank_height":0.8,"rise":0.3},"geometry":{"type":"Polygon","coordinates":[[[118400.0,452300.0],[118458.01,452313.6],[118517.04,452328.12],[118574.81,452343.25],[118631.84,452357.82],[118690.05,452372.15],[118748.54,452385.89],[118807.16,452402.32],[118865.03,452415.26],[118924.0,452431.75],[118982.18,452445.15],[118972.26,452485.71],[118963.23,452525.88],[118952.65,452567.13],[118940.93,452607.07],[118930.74,452649.54],[118920.42,452689.67],[118911.45,452730.2],[118901.26,452770.18],[118889.88,452810.98],[118880.57,452852.68],[118822.81,452838.1],[118763.65,452823.74],[118705.92,452808.64],[118648.27,452795.25],[118588.84,452780.13],[118531.1,452766.47],[118473.7,452750.71],[118416.17,452735.94],[118356.27,452722.59],[118298.39,452707.52],[118307.75,452666.54],[118317.54,452626.14],[118329.45,452585.59],[118340.02,452544.3],[118349.6,452504.1],[118359.57,452462.95],[118370.05,452423.49],[118379.52,452381.87],[118388.7,452340.97],[118400.0,452300.0]]]}},
{"type":"Feature","properties":{"kind":"Water level area","name":"Lage Weide","level":-2.3,"bank_height":0.7,"rise":0.25},"geometry":{"type":"Polygon","coordinates":[[[118982.18,452445.15],[119040.45,452460.9],[119099.49,452473.87],[119156.47,452489.03],[119213.96,452502.85],[119272.72,452516.65],[119330.3,452532.61],[119388.99,452545.96],[119447.45,452562.08],[119505.19,452575.43],[119564.35,452590.31],[119554.09,452631.98],[119544.57,452672.84],[119533.41,452712.24],[119523.16,452754.13],[119514.82,452793.52],[119502.79,452834.01],[119492.62,452875.38],[119483.41,452915.82],[119471.8,452956.6],[119462.75,452997.83],[119404.19,452983.39],[119347.26,452969.51],[119288.06,452954.57],[119230.55,452938.83],[119172.43,452926.14],[119114.14,452911.65],[119055.03,452895.93],[118996.0,452881.79],[118938.02,452865.93],[118880.57,452852.68],[118889.88,452810.98],[118901.26,452770.18],[118911.45,452730.2],[118920.42,452689.67],[118930.74,452649.54],[118940.93,452607.07],[118952.65,452567.13],[118963.23,452525.88],[118972.26,452485.71],[118982.18,452445.15]]]}},
{"type":"Feature","properties":{"kind":"Water level area","name":"Bovenkamp","level":-1.4,"bank_height":0.9,"rise":0.3},"geometry":{"type":"Polygon","coordinates":[[[118298.39,452707.52],[118356.27,452722.59],[118416.17,452735.94],[118473.7,452750.71],[118531.1,452766.47],[118588.84,452780.13],[118648.27,452795.25],[118705.92,452808.64],[118763.65,452823.74],[118822.81,452838.1],[118880.57,452852.68],[118869.93,452892.47],[118860.14,452933.05],[118849.13,452973.83],[118839.08,453015.14],[118828.44,453057.04],[118820.08,453096.44],[118808.96,453137.45],[118799.19,453177.74],[118789.65,453220.8],[118778.96,453260.2],[118720.68,453245.63],[118661.79,453230.0],[118604.08,453216.02],[118547.05,453201.54],[118486.5,453188.4],[118429.93,453172.3],[118371.81,453157.52],[118313.01,453145.21],[118255.74,453130.23],[118196.79,453115.05],[118206.47,453073.85],[118216.17,453033.98],[118227.18,452993.46],[118237.19,452951.29],[118248.03,452912.6],[118258.39,452871.45],[118268.51,452830.52],[118277.42,452788.91],[118288.17,452747.1],[118298.39,452707.52]]]}},
{"type":"Feature","properties":{"kind":"Water level area","name":"Oosterveen","level":-2.05,"bank_height":0.8,"rise":0.3},"geometry":{"type":"Polygon","coordinates":[[[118880.57,452852.68],[118938.02,452865.93],[118996.0,452881.79],[119055.03,452895.93],[119114.14,452911.65],[119172.43,452926.14],[119230.55,452938.83],[119288.06,452954.57],[119347.26,452969.51],[119404.19,452983.39],[119462.75,452997.83],[119451.62,453037.8],[119441.75,453079.64],[119433.36,453120.23],[119422.84,453162.23],[119413.08,453201.54],[119401.29,453241.55],[119391.09,453282.23],[119381.52,453324.85],[119372.11,453364.75],[119361.14,453405.35],[119303.11,453391.63],[119243.64,453376.46],[119187.28,453362.7],[119128.86,453347.39],[119069.14,453333.26],[119011.27,453318.87],[118954.78,453303.78],[118894.91,453290.22],[118837.9,453274.08],[118778.96,453260.2],[118789.65,453220.8],[118799.19,453177.74],[118808.96,453137.45],[118820.08,453096.44],[118828.44,453057.04],[118839.08,453015.14],[118849.13,452973.83],[118860.14,452933.05],[118869.93,452892.47],[118880.57,452852.68]]]}},
{"type":"Feature","properties":{"kind":"Existing paving","name":"Middenweg"},"geometry":{"type":"Polygon","coordinates":[[[118301.21,452712.76],[118335.41,452721.31],[118362.83,452728.22],[118382.91,452733.41],[118426.26,452743.97],[118445.22,452748.6],[118480.46,452757.34],[118514.89,452766.0],[118544.43,452773.49],[118568.53,452779.64],[118593.04,452785.67],[118626.94,452794.37],[118657.3,452801.79],[118687.64,452809.08],[118716.53,452816.23],[118745.25,452823.32],[118778.6,452831.65],[118811.88,452840.22],[118831.4,452845.18],[118859.24,452852.14],[118890.42,452859.95],[118929.84,452869.65],[118948.29,452874.36],[118990.05,452884.36],[119017.96,452891.18],[119040.29,452896.79],[119065.15,452903.2],[119099.38,452911.96],[119138.68,452921.97],[119157.72,452926.5],[119185.34,452933.45],[119216.96,452941.13],[119253.21,452950.01],[119278.8,452956.34],[119314.03,452965.15],[119344.55,452972.94],[119375.15,452980.57],[119394.61,452985.39],[119423.71,452992.7],[119457.79,453001.17],[119456.08,453008.02],[119423.51,453000.01],[119391.78,452991.88],[119361.62,452984.47],[119335.08,452977.81],[119313.14,452972.14],[119284.67,452965.19],[119241.93,452954.63],[119225.04,452950.44],[119195.22,452943.21],[119163.62,452935.25],[119136.84,452928.51],[119100.41,452919.27],[119069.73,452911.43],[119038.25,452903.65],[119010.29,452896.6],[118981.4,452889.64],[118958.89,452883.92],[118925.42,452875.94],[118895.04,452868.52],[118862.07,452860.06],[118839.81,452854.64],[118809.21,452846.83],[118774.54,452837.85],[118744.48,452830.31],[118718.56,452824.04],[118681.7,452815.01],[118659.59,452809.41],[118626.51,452801.35],[118600.46,452794.81],[118559.25,452784.48],[118542.93,452780.36],[118506.49,452771.17],[118476.29,452763.47],[118444.74,452755.69],[118423.62,452750.65],[118390.67,452742.41],[118359.54,452734.55],[118333.95,452728.42],[118299.46,452719.77],[118301.21,452712.76]]]}},
{"type":"Feature","properties":{"kind":"Existing paving","name":"Kerklaan"},"geometry":{"type":"Polygon","coordinates":[[[118991.93,452451.71],[118985.92,452476.09],[118979.04,452503.04],[118969.97,452539.65],[118964.54,452561.57],[118957.76,452588.7],[118950.79,452617.45],[118944.87,452640.6],[118937.75,452668.6],[118930.14,452699.19],[118923.46,452725.25],[118913.63,452764.42],[118909.1,452783.06],[118901.72,452813.22],[118896.62,452834.58],[118889.76,452862.98],[118880.8,452898.35],[118873.19,452927.95],[118865.34,452959.53],[118861.38,452974.2],[118851.94,453011.62],[118845.81,453036.27],[118838.67,453065.23],[118833.31,453088.23],[118826.66,453114.29],[118817.99,453149.4],[118810.4,453179.61],[118804.09,453205.56],[118799.09,453225.24],[118790.53,453258.96],[118784.64,453257.5],[118791.01,453232.9],[118797.94,453205.18],[118805.67,453174.08],[118812.84,453146.1],[118819.34,453119.17],[118827.72,453085.4],[118832.57,453065.17],[118838.96,453039.0],[118848.27,453001.92],[118852.62,452984.56],[118860.3,452954.42],[118868.68,452922.0],[118874.36,452899.19],[118882.97,452865.17],[118890.47,452834.3],[118896.82,452807.96],[118904.33,452777.3],[118910.2,452752.8],[118917.12,452725.23],[118924.22,452697.88],[118929.2,452678.09],[118938.57,452641.77],[118946.24,452611.14],[118950.74,452592.33],[118957.57,452564.19],[118965.14,452533.66],[118970.74,452511.99],[118978.26,452481.31],[118986.2,452450.28],[118991.93,452451.71]]]}},
{"type":"Feature","properties":{"kind":"Existing ditch","name":"Zuidwetering"},"geometry":{"type":"Polygon","coordinates":[[[118367.78,452503.64],[118381.41,452507.42],[118390.33,452508.97],[118404.24,452512.79],[118416.59,452515.88],[118429.36,452518.8],[118440.77,452521.95],[118458.71,452525.45],[118464.92,452527.2],[118471.37,452529.07],[118483.84,452532.01],[118493.56,452535.3],[118506.0,452538.51],[118521.05,452542.11],[118531.04,452544.75],[118536.81,452546.32],[118542.66,452547.72],[118557.61,452552.22],[118569.89,452555.47],[118580.42,452558.25],[118593.39,452560.73],[118608.54,452564.38],[118617.51,452566.72],[118634.41,452570.98],[118646.76,452573.84],[118653.99,452575.26],[118670.49,452578.55],[118679.81,452580.89],[118696.15,452585.26],[118706.09,452587.24],[118717.87,452589.8],[118730.62,452593.77],[118742.83,452596.21],[118755.04,452599.48],[118772.41,452604.65],[118782.75,452607.02],[118793.59,452610.51],[118808.35,452614.27],[118818.62,452616.44],[118834.83,452621.02],[118846.52,452623.94],[118854.77,452625.44],[118872.6,452630.37],[118880.89,452631.91],[118897.02,452635.94],[118908.68,452638.17],[118920.72,452642.05],[118918.61,452650.52],[118907.91,452647.45],[118895.16,452644.56],[118881.93,452641.85],[118866.81,452637.34],[118858.32,452636.02],[118842.94,452632.01],[118827.66,452627.64],[118817.54,452626.02],[118803.72,452621.75],[118790.57,452618.54],[118779.49,452615.14],[118767.35,452612.26],[118753.83,452608.81],[118740.31,452605.0],[118733.42,452603.32],[118726.67,452601.84],[118720.3,452599.99],[118704.59,452595.74],[118691.04,452592.96],[118679.04,452589.77],[118664.4,452587.05],[118654.34,452584.59],[118642.33,452581.84],[118631.38,452579.26],[118614.89,452575.21],[118607.01,452573.23],[118588.86,452568.7],[118579.63,452566.68],[118565.19,452563.01],[118551.46,452560.0],[118543.67,452556.98],[118527.75,452552.86],[118513.53,452548.91],[118505.2,452546.93],[118488.96,452543.26],[118479.4,452540.09],[118464.86,452536.46],[118453.34,452534.22],[118439.08,452530.89],[118428.29,452527.74],[118417.08,452525.26],[118400.35,452520.59],[118389.12,452518.56],[118378.85,452515.93],[118365.58,452512.46],[118367.78,452503.64]]]}},
{"type":"Feature","properties":{"kind":"Existing ditch","name":"Sloot 1"},"geometry":{"type":"Polygon","coordinates":[[[118385.32,452513.81],[118382.49,452526.62],[118380.43,452534.63],[118378.38,452541.13],[118376.73,452547.71],[118374.03,452560.78],[118372.21,452567.43],[118370.6,452573.61],[118368.71,452579.48],[118367.36,452585.09],[118365.95,452590.93],[118361.97,452604.66],[118360.25,452612.06],[118356.56,452626.0],[118353.62,452637.02],[118350.48,452648.38],[118347.59,452647.63],[118350.21,452638.68],[118351.82,452632.75],[118353.25,452626.76],[118356.22,452616.04],[118359.8,452602.11],[118362.79,452590.96],[118365.67,452581.4],[118368.65,452570.22],[118371.36,452558.22],[118374.64,452545.62],[118376.89,452537.3],[118379.64,452523.12],[118382.48,452513.08],[118385.32,452513.81]]]}},
{"type":"Feature","properties":{"kind":"Existing ditch","name":"Sloot 2"},"geometry":{"type":"Polygon","coordinates":[[[118385.94,452511.88],[118388.74,452500.63],[118390.46,452493.83],[118392.04,452486.98],[118397.35,452468.33],[118399.0,452461.24],[118400.41,452454.34],[118403.29,452441.89],[118404.79,452436.17],[118406.29,452430.84],[118409.64,452417.86],[118414.4,452399.58],[118418.0,452387.01],[118421.24,452376.58],[118425.37,452359.3],[118428.83,452346.6],[118432.85,452331.99],[118435.69,452321.24],[118438.54,452321.99],[118437.34,452328.12],[118435.88,452334.05],[118430.4,452352.34],[118427.89,452363.49],[118423.43,452378.46],[118419.49,452393.02],[118416.61,452404.57],[118413.6,452413.98],[118408.61,452432.94],[118406.29,452443.27],[118402.47,452460.3],[118400.05,452470.24],[118395.03,452488.36],[118392.16,452501.05],[118389.03,452512.69],[118385.94,452511.88]]]}},
{"type":"Feature","properties":{"kind":"Existing paving"},"geometry":{"type":"Polygon","coordinates":[[[118391.86,452473.18],[118401.57,452475.59],[118400.36,452480.45],[118390.65,452478.03],[118391.86,452473.18]]]}},
{"type":"Feature","properties":{"kind":"Existing ditch","name":"Sloot 3"},"geometry":{"type":"Polygon","coordinates":[[[118427.87,452524.38],[118425.59,452535.38],[118423.1,452543.76],[118421.82,452549.66],[118418.73,452561.7],[118417.49,452569.53],[118415.04,452579.41],[118412.77,452587.29],[118411.23,452596.12],[118408.9,452605.52],[118407.64,452612.96],[118404.78,452623.31],[118403.49,452631.15],[118400.93,452642.0],[118399.5,452650.02],[118398.51,452655.12],[118397.24,452659.99],[118394.19,452659.3],[118396.62,452649.24],[118397.78,452642.33],[118399.99,452633.96],[118401.89,452625.27],[118404.12,452614.62],[118406.37,452603.42],[118407.95,452595.45],[118409.89,452587.28],[118412.12,452576.57],[118413.9,452570.77],[118416.32,452561.27],[118418.46,452550.59],[118421.07,452539.78],[118422.68,452533.76],[118424.99,452523.72],[118427.87,452524.38]]]}},
{"type":"Feature","properties":{"kind":"Existing ditch","name":"Sloot 4"},"geometry":{"type":"Polygon","coordinates":[[[118428.78,452522.58],[118432.08,452507.96],[118436.17,452492.86],[118439.62,452477.89],[118444.65,452455.36],[118446.23,452450.2],[118447.62,452445.31],[118451.47,452427.81],[118455.84,452408.55],[118458.72,452393.69],[118461.73,452381.04],[118463.65,452373.07],[118465.45,452365.05],[118469.59,452349.32],[118474.38,452330.93],[118476.96,452331.54],[118472.88,452349.95],[118469.07,452364.87],[118467.21,452371.84],[118465.68,452378.65],[118463.52,452387.63],[118461.12,452396.38],[118457.31,452414.57],[118455.87,452421.01],[118454.11,452427.79],[118451.22,452442.85],[118446.47,452461.04],[118445.34,452466.86],[118444.17,452472.93],[118440.05,452490.23],[118438.32,452496.66],[118436.41,452503.37],[118433.99,452513.14],[118431.49,452523.23],[118428.78,452522.58]]]}},
{"type":"Feature","properties":{"kind":"Existing ditch","name":"Sloot 5"},"geometry":{"type":"Polygon","coordinates":[[[118470.95,452535.18],[118468.17,452545.5],[118465.72,452555.2],[118463.03,452565.87],[118460.5,452575.05],[118457.93,452585.36],[118456.34,452590.84],[118455.31,452595.76],[118454.01,452600.7],[118450.6,452611.44],[118448.35,452619.96],[118445.75,452629.01],[118442.15,452642.11],[118439.4,452652.21],[118437.64,452657.77],[118434.68,452669.39],[118431.63,452668.57],[118433.86,452659.85],[118436.68,452649.92],[118439.39,452641.54],[118441.66,452631.44],[118445.58,452619.17],[118446.88,452613.17],[118450.58,452599.85],[118452.95,452591.35],[118456.25,452580.88],[118458.27,452572.34],[118460.95,452560.87],[118463.34,452551.4],[118465.33,452542.78],[118467.8,452534.34],[118470.95,452535.18]]]}},
{"type":"Feature","properties":{"kind":"Existing ditch","name":"Sloot 6"},"geometry":{"type":"Polygon","coordinates":[[[118471.44,452533.2],[118473.81,452522.17],[118476.72,452510.0],[118480.04,452497.85],[118484.4,452480.0],[118487.57,452468.69],[118490.87,452457.34],[118493.56,452447.2],[118498.24,452429.82],[118500.56,452418.83],[118503.36,452408.57],[118507.06,452392.27],[118509.92,452380.3],[118513.72,452364.73],[118516.97,452353.49],[118519.57,452342.17],[118522.79,452342.99],[118519.14,452357.69],[118517.07,452366.22],[118513.03,452381.14],[118510.59,452392.51],[118506.65,452406.57],[118505.04,452414.04],[118503.13,452421.82],[118500.24,452432.4],[118496.99,452444.91],[118493.67,452457.91],[118490.31,452470.79],[118487.2,452482.33],[118483.78,452493.94],[118481.04,452507.02],[118477.18,452520.99],[118473.9,452533.83],[118471.44,452533.2]]]}},
{"type":"Feature","properties":{"kind":"Existing paving"},"geometry":{"type":"Polygon","coordinates":[[[118477.25,452494.46],[118486.95,452496.88],[118485.74,452501.74],[118476.04,452499.32],[118477.25,452494.46]]]}},
{"type":"Feature","properties":{"kind":"Existing ditch","name":"Sloot 7"},"geometry":{"type":"Polygon","coordinates":[[[118513.28,452545.68],[118510.51,452558.91],[118508.15,452568.95],[118506.7,452575.81],[118505.53,452582.32],[118503.99,452589.53],[118500.9,452603.08],[118497.98,452615.22],[118494.64,452626.74],[118492.15,452637.04],[118489.31,452649.27],[118487.7,452657.89],[118484.98,452668.33],[118482.21,452681.18],[118479.43,452680.54],[118481.35,452671.82],[118484.87,452657.01],[118485.96,452651.52],[118487.28,452645.92],[118488.56,452639.8],[118490.08,452633.97],[118492.58,452623.85],[118495.24,452614.45],[118498.32,452600.65],[118501.09,452588.64],[118502.98,452579.52],[118505.86,452567.49],[118508.49,452554.99],[118509.63,452549.93],[118510.69,452545.08],[118513.28,452545.68]]]}},
{"type":"Feature","properties":{"kind":"Existing ditch","name":"Sloot 8"},"geometry":{"type":"Polygon","coordinates":[[[118514.18,452543.85],[118517.43,452529.44],[118518.77,452524.18],[118520.36,452518.87],[118523.94,452504.91],[118527.23,452494.29],[118528.83,452488.11],[118530.5,452481.58],[118533.69,452469.81],[118537.69,452455.3],[118541.27,452443.89],[118543.46,452435.62],[118545.52,452427.68],[118548.14,452416.27],[118550.06,452407.28],[118552.03,452400.45],[118554.08,452393.68],[118555.88,452385.68],[118557.63,452377.65],[118559.39,452371.36],[118561.23,452365.11],[118564.29,452353.31],[118566.89,452353.99],[118563.72,452367.32],[118560.35,452380.03],[118556.69,452394.74],[118553.08,452407.91],[118550.62,452417.67],[118547.84,452429.83],[118544.82,452440.09],[118540.47,452458.11],[118538.18,452466.63],[118533.98,452482.06],[118530.46,452493.58],[118526.22,452509.3],[118522.71,452522.0],[118519.85,452533.18],[118516.97,452544.59],[118514.18,452543.85]]]}},
{"type":"Feature","properties":{"kind":"Existing ditch","name":"Sloot 9"},"geometry":{"type":"Polygon","coordinates":[[[118556.45,452556.46],[118553.67,452567.25],[118552.28,452574.48],[118550.72,452579.45],[118549.49,452584.58],[118547.11,452596.14],[118544.48,452606.11],[118542.05,452616.64],[118540.44,452622.87],[118537.28,452634.8],[118535.02,452641.87],[118533.63,452647.85],[118531.98,452653.53],[118529.61,452663.34],[118527.79,452672.46],[118525.65,452679.64],[118523.49,452691.49],[118520.01,452690.65],[118523.26,452679.4],[118525.08,452669.97],[118527.1,452661.4],[118529.4,452651.9],[118531.76,452643.08],[118534.19,452634.73],[118536.44,452624.36],[118539.38,452615.55],[118540.9,452609.28],[118542.11,452602.86],[118544.26,452594.64],[118546.11,452585.59],[118549.41,452573.81],[118550.77,452566.53],[118552.97,452555.61],[118556.45,452556.46]]]}},
{"type":"Feature","properties":{"kind":"Existing ditch","name":"Sloot 10"},"geometry":{"type":"Polygon","coordinates":[[[118556.28,452554.37],[118560.27,452537.23],[118564.91,452519.67],[118568.06,452506.26],[118570.11,452497.71],[118572.18,452488.87],[118575.26,452478.45],[118577.41,452470.17],[118579.36,452462.1],[118583.62,452445.86],[118587.72,452428.24],[118591.42,452414.67],[118593.83,452404.32],[118596.07,452394.23],[118599.84,452376.67],[118603.33,452363.07],[118605.96,452363.71],[118604.11,452371.57],[118602.29,452379.56],[118600.53,452388.51],[118598.58,452397.5],[118595.99,452408.51],[118591.11,452428.94],[118587.24,452442.4],[118583.22,452458.44],[118581.63,452465.16],[118579.85,452472.16],[118574.04,452493.25],[118571.71,452504.23],[118566.71,452525.66],[118562.12,452542.55],[118559.26,452555.1],[118556.28,452554.37]]]}},
{"type":"Feature","properties":{"kind":"Existing paving"},"geometry":{"type":"Polygon","coordinates":[[[118562.64,452515.75],[118572.34,452518.17],[118571.13,452523.02],[118561.43,452520.61],[118562.64,452515.75]]]}},
{"type":"Feature","properties":{"kind":"Existing ditch","name":"Sloot 11"},"geometry":{"type":"Polygon","coordinates":[[[118598.95,452567.06],[118596.0,452579.5],[118593.53,452590.76],[118589.48,452606.81],[118587.45,452616.79],[118584.99,452626.94],[118580.97,452640.65],[118578.68,452652.04],[118576.46,452659.57],[118574.58,452666.76],[118572.08,452676.29],[118567.76,452692.66],[118565.5,452701.97],[118562.52,452701.24],[118565.25,452691.79],[118568.96,452677.09],[118571.86,452665.45],[118574.26,452654.86],[118576.4,452647.64],[118578.55,452640.52],[118579.71,452635.5],[118580.6,452630.46],[118583.66,452617.4],[118586.63,452606.04],[118589.63,452592.06],[118592.92,452580.22],[118595.94,452566.32],[118598.95,452567.06]]]}},
{"type":"Feature","properties":{"kind":"Existing ditch","name":"Sloot 12"},"geometry":{"type":"Polygon","coordinates":[[[118599.17,452565.05],[118604.66,452544.8],[118608.21,452530.96],[118612.56,452513.37],[118616.25,452497.31],[118619.8,452481.08],[118624.11,452463.65],[118629.65,452441.34],[118631.71,452434.06],[118634.03,452427.15],[118638.22,452409.27],[118642.4,452393.96],[118645.26,452384.1],[118647.76,452374.14],[118650.6,452374.85],[118644.92,452396.2],[118641.53,452408.23],[118637.71,452424.29],[118633.08,452440.05],[118627.52,452464.25],[118623.25,452480.38],[118619.91,452493.23],[118614.53,452515.94],[118610.98,452530.36],[118608.86,452538.52],[118607.02,452546.33],[118601.97,452565.76],[118599.17,452565.05]]]}},
{"type":"Feature","properties":{"kind":"Existing ditch","name":"Sloot 13"},"geometry":{"type":"Polygon","coordinates":[[[118641.74,452577.73],[118638.85,452587.51],[118636.1,452598.77],[118633.36,452609.93],[118632.02,452615.39],[118630.91,452621.05],[118629.17,452628.67],[118626.07,452641.5],[118624.17,452650.07],[118622.44,452655.79],[118620.92,452661.66],[118618.47,452672.64],[118616.64,452679.13],[118614.64,452686.64],[118612.67,452694.13],[118610.36,452702.37],[118607.65,452712.49],[118604.95,452711.81],[118607.54,452701.51],[118609.25,452695.4],[118610.88,452689.06],[118613.4,452678.99],[118615.55,452670.32],[118618.84,452658.43],[118621.04,452650.38],[118623.67,452640.06],[118625.16,452633.55],[118626.67,452626.86],[118628.41,452619.27],[118630.51,452609.5],[118633.73,452597.34],[118635.51,452589.45],[118638.52,452576.93],[118641.74,452577.73]]]}},
{"type":"Feature","properties":{"kind":"Existing ditch","name":"Sloot 14"},"geometry":{"type":"Polygon","coordinates":[[[118642.11,452575.77],[118643.96,452567.85],[118645.7,452560.26],[118648.07,452551.46],[118652.23,452535.37],[118653.83,452529.2],[118655.19,452522.72],[118658.86,452507.24],[118661.48,452495.67],[118663.5,452487.54],[118665.54,452479.12],[118669.18,452463.14],[118672.29,452450.48],[118674.74,452441.6],[118678.1,452426.91],[118681.21,452413.77],[118683.14,452406.72],[118685.04,452399.79],[118689.21,452384.48],[118692.14,452385.2],[118688.46,452398.93],[118685.26,452410.88],[118681.03,452427.73],[118678.05,452440.75],[118674.4,452454.78],[118671.88,452466.16],[118668.17,452480.29],[118665.75,452492.63],[118662.33,452506.1],[118659.37,452520.3],[118657.54,452527.14],[118655.57,452534.17],[118651.4,452549.8],[118649.17,452559.5],[118646.92,452568.16],[118644.82,452576.44],[118642.11,452575.77]]]}},
{"type":"Feature","properties":{"kind":"Existing paving"},"geometry":{"type":"Polygon","coordinates":[[[118648.02,452537.04],[118657.72,452539.46],[118656.51,452544.31],[118646.81,452541.89],[118648.02,452537.04]]]}},
{"type":"Feature","properties":{"kind":"Existing ditch","name":"Sloot 15"},"geometry":{"type":"Polygon","coordinates":[[[118684.49,452588.4],[118682.65,452594.64],[118680.96,452600.78],[118679.25,452609.87],[118676.4,452620.3],[118673.89,452628.37],[118670.16,452642.15],[118667.78,452650.95],[118664.7,452662.19],[118662.37,452671.21],[118659.98,452681.77],[118657.59,452691.85],[118654.76,452702.15],[118652.63,452709.97],[118651.03,452716.28],[118649.65,452722.97],[118646.62,452722.19],[118649.34,452711.68],[118650.26,452706.73],[118651.54,452701.6],[118654.66,452690.96],[118657.58,452679.38],[118659.49,452669.96],[118661.26,452664.21],[118662.71,452658.42],[118664.71,452650.49],[118668.22,452637.59],[118671.25,452628.32],[118674.31,452616.71],[118676.51,452605.74],[118679.0,452596.05],[118681.06,452587.53],[118684.49,452588.4]]]}},
{"type":"Feature","properties":{"kind":"Existing ditch","name":"Sloot 16"},"geometry":{"type":"Polygon","coordinates":[[[118684.79,452586.41],[118687.89,452573.69],[118692.23,452557.54],[118693.72,452551.54],[118695.14,452545.6],[118698.12,452532.34],[118701.94,452519.32],[118704.98,452505.99],[118706.82,452499.03],[118708.34,452492.29],[118713.05,452473.92],[118714.92,452463.46],[118716.35,452457.84],[118718.08,452452.39],[118721.42,452436.75],[118723.09,452430.02],[118724.37,452422.99],[118728.3,452408.91],[118731.63,452395.06],[118734.43,452395.75],[118730.33,452412.41],[118727.19,452426.23],[118724.35,452437.42],[118720.95,452453.38],[118717.77,452466.33],[118716.05,452472.76],[118714.48,452478.91],[118711.57,452491.6],[118707.64,452506.88],[118705.31,452518.61],[118703.14,452526.81],[118700.83,452535.33],[118697.08,452548.53],[118694.65,452557.62],[118689.82,452576.63],[118687.37,452587.04],[118684.79,452586.41]]]}},
{"type":"Feature","properties":{"kind":"Existing ditch","name":"Sloot 17"},"geometry":{"type":"Polygon","coordinates":[[[118727.16,452599.06],[118724.36,452608.54],[118721.9,452618.61],[118720.23,452623.65],[118716.96,452635.71],[118715.54,452641.62],[118712.46,452652.68],[118709.92,452661.22],[118708.72,452666.25],[118707.17,452671.32],[118705.23,452677.88],[118702.35,452688.23],[118700.69,452695.16],[118698.52,452705.17],[118695.64,452715.67],[118693.42,452723.7],[118691.02,452733.3],[118688.44,452732.61],[118690.56,452724.52],[118692.22,452715.61],[118695.22,452705.51],[118696.53,452698.74],[118699.59,452688.23],[118702.32,452679.0],[118703.84,452671.94],[118707.47,452660.49],[118708.98,452653.32],[118711.71,452643.27],[118715.27,452632.74],[118717.56,452623.54],[118719.56,452614.3],[118721.97,452605.7],[118724.29,452598.3],[118727.16,452599.06]]]}},
{"type":"Feature","properties":{"kind":"Existing ditch","name":"Sloot 18"},"geometry":{"type":"Polygon","coordinates":[[[118727.66,452597.09],[118729.89,452588.73],[118731.74,452580.24],[118734.62,452568.73],[118737.57,452554.39],[118739.87,452545.32],[118743.99,452527.37],[118747.61,452514.0],[118749.42,452506.72],[118751.51,452499.44],[118753.56,452489.03],[118758.3,452471.84],[118760.09,452465.02],[118762.11,452458.26],[118765.65,452444.22],[118769.47,452430.62],[118771.56,452421.22],[118775.63,452406.02],[118777.96,452406.61],[118776.45,452413.04],[118775.28,452419.81],[118770.77,452435.39],[118769.76,452440.91],[118768.35,452446.38],[118766.17,452454.25],[118763.96,452462.51],[118761.25,452474.18],[118758.13,452485.24],[118754.16,452500.12],[118749.97,452516.24],[118747.25,452527.31],[118743.66,452542.53],[118740.92,452554.28],[118736.24,452573.28],[118734.34,452580.5],[118732.56,452587.36],[118731.24,452592.38],[118730.11,452597.71],[118727.66,452597.09]]]}},
{"type":"Feature","properties":{"kind":"Existing paving"},"geometry":{"type":"Polygon","coordinates":[[[118733.41,452558.33],[118743.11,452560.75],[118741.9,452565.6],[118732.2,452563.18],[118733.41,452558.33]]]}},
{"type":"Feature","properties":{"kind":"Existing ditch","name":"Sloot 19"},"geometry":{"type":"Polygon","coordinates":[[[118769.26,452609.51],[118767.1,452618.75],[118765.06,452627.75],[118762.27,452637.48],[118760.6,452645.06],[118759.07,452652.38],[118756.8,452663.01],[118754.32,452671.49],[118752.79,452680.38],[118750.47,452689.77],[118748.16,452701.45],[118746.07,452710.52],[118744.83,452717.13],[118742.86,452725.13],[118740.19,452736.37],[118738.17,452745.0],[118735.01,452744.26],[118736.86,452737.2],[118738.87,452727.9],[118740.05,452722.15],[118741.55,452716.2],[118743.75,452708.06],[118745.01,452701.02],[118746.23,452695.37],[118747.34,452689.37],[118749.57,452679.1],[118751.56,452671.14],[118753.52,452662.45],[118755.48,452654.07],[118757.19,452646.78],[118760.44,452635.09],[118762.11,452626.31],[118764.4,452617.89],[118766.46,452608.85],[118769.26,452609.51]]]}},
{"type":"Feature","properties":{"kind":"Existing ditch","name":"Sloot 20"},"geometry":{"type":"Polygon","coordinates":[[[118769.9,452607.62],[118771.15,452602.33],[118772.55,452596.77],[118776.86,452581.9],[118778.74,452574.46],[118780.24,452566.82],[118782.9,452559.29],[118787.16,452543.3],[118789.64,452531.68],[118792.47,452520.38],[118797.33,452503.45],[118798.87,452497.29],[118800.11,452491.4],[118801.67,452483.19],[118805.75,452466.47],[118807.95,452457.35],[118811.54,452442.17],[118814.95,452428.15],[118817.95,452416.57],[118821.46,452417.45],[118818.04,452428.67],[118814.05,452444.45],[118812.58,452450.85],[118810.96,452457.09],[118808.84,452467.83],[118806.18,452479.6],[118803.0,452493.07],[118799.55,452504.46],[118795.64,452520.95],[118793.97,452529.27],[118789.73,452543.75],[118785.77,452559.09],[118782.85,452569.59],[118779.66,452583.27],[118777.56,452590.66],[118775.18,452598.23],[118772.66,452608.32],[118769.9,452607.62]]]}},
{"type":"Feature","properties":{"kind":"Existing ditch","name":"Sloot 21"},"geometry":{"type":"Polygon","coordinates":[[[118812.0,452620.2],[118810.36,452629.09],[118807.62,452638.83],[118805.33,452647.08],[118803.39,452654.14],[118800.25,452666.79],[118798.12,452672.95],[118795.71,452682.95],[118792.82,452694.11],[118791.03,452699.54],[118788.72,452708.47],[118785.73,452720.73],[118784.02,452725.71],[118781.77,452734.5],[118779.55,452743.43],[118778.37,452749.13],[118777.06,452754.74],[118773.83,452753.9],[118776.51,452745.15],[118778.96,452735.32],[118780.68,452725.96],[118783.02,452716.98],[118784.46,452711.14],[118788.19,452699.16],[118789.6,452692.86],[118792.44,452684.06],[118795.6,452672.59],[118797.99,452664.0],[118800.27,452655.7],[118803.1,452644.9],[118804.8,452636.7],[118806.4,452630.37],[118808.07,452624.91],[118809.61,452619.57],[118812.0,452620.2]]]}},
{"type":"Feature","properties":{"kind":"Existing ditch","name":"Sloot 22"},"geometry":{"type":"Polygon","coordinates":[[[118812.99,452618.38],[118815.3,452607.25],[118819.94,452590.4],[118821.87,452582.44],[118824.79,452568.48],[118829.21,452552.44],[118831.13,452543.17],[118834.29,452529.55],[118836.79,452517.74],[118840.36,452502.02],[118843.95,452487.82],[118845.87,452479.42],[118849.81,452462.65],[118851.89,452454.78],[118855.81,452437.51],[118858.85,452426.78],[118861.46,452427.41],[118859.66,452434.47],[118857.8,452441.77],[118854.87,452453.2],[118853.67,452458.25],[118852.58,452463.11],[118849.78,452475.85],[118847.3,452484.88],[118845.16,452493.93],[118843.36,452501.69],[118840.41,452513.63],[118836.74,452532.01],[118834.64,452539.53],[118831.26,452555.11],[118828.64,452566.81],[118825.23,452579.93],[118823.66,452585.88],[118822.28,452591.83],[118819.26,452605.7],[118815.68,452619.03],[118812.99,452618.38]]]}},
{"type":"Feature","properties":{"kind":"Existing ditch","name":"Sloot 23"},"geometry":{"type":"Polygon","coordinates":[[[118855.28,452630.99],[118852.76,452640.86],[118850.46,452649.25],[118847.72,452659.52],[118845.97,452666.84],[118843.95,452675.47],[118841.55,452683.18],[118838.02,452695.09],[118835.83,452704.16],[118833.61,452712.86],[118831.19,452720.17],[118828.51,452730.86],[118826.02,452740.48],[118824.55,452748.11],[118822.48,452756.19],[118819.92,452765.42],[118817.15,452764.71],[118820.27,452753.65],[118821.96,452746.95],[118824.26,452736.63],[118825.65,452731.58],[118826.71,452726.76],[118827.9,452721.09],[118831.35,452709.71],[118833.19,452701.35],[118836.0,452692.48],[118838.19,452685.18],[118840.33,452675.42],[118843.58,452665.2],[118846.16,452655.17],[118847.7,452649.14],[118850.33,452636.98],[118852.33,452630.23],[118855.28,452630.99]]]}},
{"type":"Feature","properties":{"kind":"Existing ditch","name":"Sloot 24"},"geometry":{"type":"Polygon","coordinates":[[[118855.71,452629.0],[118858.92,452615.64],[118861.29,452605.98],[118863.87,452596.21],[118868.45,452579.1],[118873.17,452561.48],[118879.16,452541.7],[118883.33,452525.46],[118887.02,452511.01],[118889.31,452502.04],[118891.62,452492.67],[118897.12,452472.2],[118899.45,452462.94],[118901.63,452453.93],[118905.63,452438.42],[118908.43,452439.15],[118904.28,452456.14],[118899.86,452472.54],[118895.7,452490.93],[118893.3,452500.16],[118890.55,452509.39],[118887.87,452519.03],[118885.2,452528.9],[118881.41,452543.04],[118876.81,452559.11],[118872.07,452578.36],[118868.32,452591.35],[118862.35,452614.4],[118860.54,452622.02],[118858.61,452629.77],[118855.71,452629.0]]]}},
{"type":"Feature","properties":{"kind":"Existing ditch","name":"Sloot 25"},"geometry":{"type":"Polygon","coordinates":[[[118897.62,452641.55],[118895.89,452646.72],[118894.43,452652.07],[118891.85,452662.93],[118890.31,452668.34],[118889.15,452673.55],[118885.41,452686.88],[118882.21,452699.39],[118878.99,452711.45],[118877.04,452720.99],[118874.34,452729.91],[118870.51,452744.75],[118868.23,452754.39],[118867.15,452759.26],[118865.68,452764.37],[118862.19,452775.97],[118859.86,452775.36],[118863.32,452762.0],[118866.05,452752.51],[118868.79,452740.39],[118871.68,452728.13],[118873.07,452722.87],[118874.46,452717.53],[118876.34,452710.42],[118879.3,452698.2],[118882.31,452686.38],[118886.2,452671.62],[118887.35,452666.5],[118888.66,452661.77],[118891.87,452650.0],[118894.43,452640.71],[118897.62,452641.55]]]}},
{"type":"Feature","properties":{"kind":"Existing ditch","name":"Sloot 26"},"geometry":{"type":"Polygon","coordinates":[[[118898.22,452639.6],[118901.74,452625.23],[118905.5,452611.03],[118910.4,452593.55],[118911.6,452588.4],[118912.83,452583.24],[118917.52,452565.69],[118922.55,452549.29],[118925.69,452537.71],[118929.48,452521.95],[118933.47,452507.54],[118936.96,452491.64],[118940.37,452479.48],[118941.65,452473.15],[118943.21,452466.54],[118947.89,452448.96],[118951.0,452449.77],[118946.8,452465.11],[118943.58,452477.77],[118939.41,452494.84],[118937.75,452501.7],[118936.01,452508.37],[118933.23,452520.15],[118927.2,452541.36],[118925.25,452549.09],[118921.26,452564.01],[118918.66,452574.11],[118915.84,452584.33],[118912.46,452596.34],[118908.23,452611.8],[118905.04,452623.97],[118902.86,452632.22],[118900.97,452640.32],[118898.22,452639.6]]]}},
{"type":"Feature","properties":{"kind":"Existing ditch","name":"Lage Wetering"},"geometry":{"type":"Polygon","coordinates":[[[118949.93,452648.89],[118963.16,452652.7],[118977.13,452655.37],[118989.66,452658.92],[119001.28,452662.22],[119006.98,452663.2],[119012.3,452664.39],[119025.36,452667.79],[119038.48,452671.33],[119047.51,452673.68],[119064.25,452677.43],[119076.02,452680.97],[119088.51,452683.54],[119096.29,452685.45],[119103.85,452687.45],[119111.13,452689.32],[119123.9,452692.01],[119140.65,452695.4],[119150.06,452698.27],[119162.46,452700.58],[119175.48,452704.1],[119191.41,452708.24],[119202.34,452710.72],[119216.32,452714.48],[119225.31,452717.2],[119241.94,452721.35],[119249.88,452723.58],[119265.97,452727.88],[119274.51,452730.93],[119286.7,452733.69],[119299.03,452736.44],[119305.92,452738.37],[119312.71,452739.95],[119323.86,452743.16],[119340.82,452746.62],[119349.71,452749.07],[119362.54,452751.96],[119380.24,452755.94],[119388.18,452758.05],[119400.89,452761.53],[119413.46,452764.27],[119425.29,452767.08],[119441.96,452771.12],[119451.62,452773.58],[119467.58,452777.59],[119478.31,452780.38],[119487.76,452782.74],[119502.94,452787.01],[119500.87,452795.32],[119486.63,452791.55],[119475.76,452788.95],[119464.27,452785.82],[119448.09,452781.75],[119439.02,452779.85],[119425.81,452776.23],[119411.01,452773.2],[119400.9,452770.24],[119385.34,452766.89],[119377.94,452764.95],[119363.92,452761.55],[119351.91,452759.19],[119335.72,452755.42],[119323.73,452751.86],[119310.76,452748.78],[119301.57,452746.61],[119286.25,452742.74],[119273.09,452739.43],[119266.69,452737.6],[119259.89,452735.68],[119251.74,452733.6],[119236.15,452729.59],[119227.27,452726.94],[119214.3,452723.77],[119196.39,452719.17],[119189.7,452716.94],[119173.63,452712.51],[119164.17,452710.74],[119148.21,452706.52],[119133.29,452703.66],[119125.82,452701.78],[119108.79,452697.34],[119098.08,452694.88],[119086.86,452692.67],[119071.43,452688.95],[119059.44,452686.37],[119050.04,452683.48],[119038.69,452680.96],[119021.05,452676.43],[119009.21,452673.25],[119000.97,452671.51],[118982.9,452666.87],[118971.63,452664.09],[118959.33,452660.54],[118947.76,452657.58],[118949.93,452648.89]]]}},
{"type":"Feature","properties":{"kind":"Existing ditch","name":"Sloot 27"},"geometry":{"type":"Polygon","coordinates":[[[118967.26,452658.9],[118965.8,452666.89],[118964.39,452672.86],[118962.82,452679.1],[118960.47,452688.93],[118958.17,452698.22],[118955.17,452708.25],[118953.7,452715.19],[118951.21,452724.17],[118947.41,452737.55],[118945.28,452745.18],[118942.2,452756.69],[118939.85,452766.43],[118938.22,452772.46],[118935.62,452785.31],[118933.16,452793.65],[118930.2,452792.9],[118932.57,452784.26],[118935.11,452772.18],[118938.17,452761.87],[118940.48,452753.44],[118942.95,452744.15],[118944.87,452736.27],[118947.61,452726.32],[118950.49,452715.09],[118952.11,452709.54],[118953.6,452704.29],[118955.39,452694.89],[118957.32,452688.88],[118959.99,452677.09],[118962.73,452665.58],[118964.36,452658.16],[118967.26,452658.9]]]}},
{"type":"Feature","properties":{"kind":"Existing ditch","name":"Sloot 28"},"geometry":{"type":"Polygon","coordinates":[[[118968.31,452657.1],[118971.99,452641.04],[118976.79,452621.14],[118981.16,452603.34],[118984.24,452590.11],[118987.65,452572.65],[118992.46,452554.6],[118996.12,452538.6],[119001.26,452517.79],[119005.92,452498.6],[119007.51,452492.33],[119009.47,452486.18],[119011.9,452475.7],[119014.47,452465.58],[119017.04,452466.2],[119013.06,452482.86],[119009.1,452499.84],[119006.64,452508.34],[119004.34,452516.51],[118999.16,452538.93],[118994.76,452556.0],[118991.84,452568.08],[118990.02,452576.6],[118988.15,452585.2],[118984.04,452603.07],[118979.6,452621.36],[118975.88,452638.77],[118973.28,452648.12],[118970.88,452657.72],[118968.31,452657.1]]]}},
{"type":"Feature","properties":{"kind":"Existing ditch","name":"Sloot 29"},"geometry":{"type":"Polygon","coordinates":[[[119010.44,452669.67],[119007.15,452682.81],[119005.53,452689.41],[119002.7,452702.38],[118999.91,452712.77],[118996.77,452726.29],[118994.97,452731.46],[118993.46,452736.97],[118990.86,452746.94],[118987.29,452761.09],[118984.85,452769.45],[118981.77,452782.81],[118980.45,452787.55],[118979.27,452792.59],[118976.13,452804.36],[118972.97,452803.57],[118974.24,452797.59],[118975.84,452791.56],[118978.76,452782.61],[118981.23,452771.19],[118985.17,452758.02],[118987.02,452750.11],[118990.78,452735.38],[118993.35,452724.9],[118995.12,452719.67],[118996.54,452714.36],[118999.21,452701.53],[119002.3,452688.78],[119004.89,452678.45],[119006.98,452668.79],[119010.44,452669.67]]]}},
{"type":"Feature","properties":{"kind":"Existing ditch","name":"Sloot 30"},"geometry":{"type":"Polygon","coordinates":[[[119010.92,452667.71],[119014.36,452651.71],[119019.04,452634.03],[119022.89,452617.72],[119029.31,452595.52],[119033.1,452581.01],[119037.66,452562.88],[119042.47,452546.9],[119044.21,452538.3],[119046.3,452529.43],[119051.85,452508.66],[119054.76,452496.07],[119059.31,452476.74],[119062.28,452477.5],[119058.0,452494.76],[119054.35,452509.79],[119049.69,452527.68],[119043.96,452550.55],[119042.32,452556.5],[119040.87,452562.72],[119038.16,452573.74],[119036.51,452579.21],[119035.08,452584.62],[119033.76,452590.15],[119032.58,452595.56],[119029.76,452605.53],[119026.94,452615.73],[119024.68,452625.17],[119022.14,452634.82],[119018.43,452648.14],[119013.77,452668.44],[119010.92,452667.71]]]}},
{"type":"Feature","properties":{"kind":"Existing ditch","name":"Sloot 31"},"geometry":{"type":"Polygon","coordinates":[[[119053.13,452680.29],[119051.69,452685.68],[119050.32,452691.19],[119048.27,452700.48],[119043.95,452716.26],[119041.54,452725.87],[119040.4,452731.67],[119039.01,452737.11],[119036.07,452747.56],[119033.11,452761.17],[119030.94,452769.95],[119027.88,452781.92],[119025.75,452792.23],[119023.01,452804.39],[119020.52,452815.42],[119017.31,452814.64],[119019.6,452805.43],[119021.29,452797.72],[119022.58,452790.17],[119024.93,452780.91],[119026.4,452775.72],[119027.54,452770.4],[119030.72,452756.44],[119033.62,452745.88],[119034.47,452740.97],[119035.7,452736.09],[119039.52,452722.05],[119040.88,452715.91],[119044.4,452701.78],[119047.78,452690.01],[119049.05,452684.95],[119050.13,452679.57],[119053.13,452680.29]]]}},
{"type":"Feature","properties":{"kind":"Existing ditch","name":"Sloot 32"},"geometry":{"type":"Polygon","coordinates":[[[119053.36,452678.31],[119057.34,452663.37],[119060.97,452648.65],[119063.61,452637.34],[119067.37,452622.87],[119070.34,452608.68],[119072.81,452596.33],[119075.76,452583.08],[119080.05,452565.65],[119082.95,452552.21],[119085.39,452544.07],[119090.07,452525.46],[119092.12,452515.73],[119095.93,452501.43],[119099.5,452486.78],[119102.4,452487.48],[119101.13,452493.42],[119099.54,452498.98],[119095.68,452514.72],[119094.15,452520.66],[119092.26,452526.76],[119088.46,452543.07],[119086.08,452552.39],[119081.42,452572.02],[119079.89,452579.13],[119078.56,452586.38],[119075.93,452597.82],[119073.46,452607.4],[119071.46,452615.96],[119069.77,452624.26],[119067.38,452635.82],[119063.43,452649.62],[119060.5,452662.6],[119056.33,452679.03],[119053.36,452678.31]]]}},
{"type":"Feature","properties":{"kind":"Existing ditch","name":"Sloot 33"},"geometry":{"type":"Polygon","coordinates":[[[119095.48,452690.86],[119093.17,452701.3],[119090.57,452713.16],[119086.99,452725.76],[119083.78,452739.26],[119079.66,452753.26],[119078.58,452758.57],[119077.52,452763.49],[119073.87,452778.59],[119072.4,452784.14],[119070.88,452790.08],[119067.8,452803.41],[119066.12,452811.01],[119064.37,452818.58],[119062.51,452825.89],[119059.97,452825.27],[119062.62,452811.06],[119064.7,452802.84],[119068.42,452788.15],[119071.34,452773.95],[119072.64,452768.75],[119073.86,452763.63],[119076.87,452754.27],[119079.81,452741.5],[119083.82,452725.67],[119087.13,452712.3],[119089.21,452704.53],[119092.85,452690.21],[119095.48,452690.86]]]}},
{"type":"Feature","properties":{"kind":"Existing ditch","name":"Sloot 34"},"geometry":{"type":"Polygon","coordinates":[[[119095.96,452688.94],[119100.04,452670.92],[119102.18,452661.39],[119106.66,452643.73],[119109.39,452633.22],[119113.43,452614.55],[119117.73,452597.52],[119119.3,452591.28],[119120.85,452585.26],[119124.39,452573.12],[119128.95,452552.98],[119131.52,452543.61],[119135.55,452525.41],[119138.71,452512.15],[119141.58,452497.28],[119144.53,452497.99],[119142.21,452510.6],[119138.84,452524.8],[119137.02,452532.66],[119134.88,452540.74],[119131.16,452558.19],[119126.64,452574.41],[119124.65,452584.45],[119121.99,452594.08],[119119.56,452603.43],[119117.09,452614.53],[119112.56,452631.69],[119108.49,452647.96],[119106.45,452657.35],[119102.06,452676.1],[119100.45,452682.89],[119098.97,452689.66],[119095.96,452688.94]]]}},
{"type":"Feature","properties":{"kind":"Existing ditch","name":"Sloot 35"},"geometry":{"type":"Polygon","coordinates":[[[119138.37,452701.53],[119135.44,452713.23],[119133.96,452719.63],[119132.23,452728.51],[119131.15,452734.1],[119129.73,452739.3],[119128.3,452744.99],[119126.98,452750.82],[119125.65,452758.82],[119122.76,452770.58],[119121.48,452776.85],[119120.12,452782.65],[119118.99,452788.79],[119117.16,452796.65],[119113.83,452808.35],[119113.01,452813.34],[119111.85,452818.43],[119109.26,452826.38],[119106.86,452836.93],[119103.8,452836.22],[119105.37,452830.42],[119106.95,452824.35],[119109.3,452816.21],[119111.89,452805.0],[119113.78,452795.59],[119116.39,452786.86],[119117.74,452780.3],[119120.8,452767.47],[119121.86,452760.89],[119123.73,452751.25],[119126.22,452739.32],[119128.12,452731.9],[119130.32,452720.86],[119133.32,452708.74],[119135.19,452700.79],[119138.37,452701.53]]]}},
{"type":"Feature","properties":{"kind":"Existing ditch","name":"Sloot 36"},"geometry":{"type":"Polygon","coordinates":[[[119138.49,452699.54],[119142.67,452684.08],[119145.36,452669.55],[119147.98,452659.76],[119150.8,452647.09],[119155.64,452628.84],[119159.19,452616.38],[119162.03,452603.35],[119165.12,452590.32],[119169.0,452576.26],[119171.88,452562.62],[119174.71,452551.94],[119178.36,452534.52],[119181.29,452520.78],[119183.04,452514.39],[119184.72,452508.03],[119187.29,452508.65],[119184.13,452522.05],[119182.19,452532.9],[119178.55,452546.51],[119174.56,452565.26],[119173.27,452570.95],[119171.7,452576.83],[119168.75,452589.96],[119165.42,452603.84],[119161.27,452620.68],[119157.72,452632.8],[119154.16,452647.51],[119151.84,452657.81],[119147.81,452674.16],[119146.29,452680.83],[119144.96,452687.35],[119141.77,452700.32],[119138.49,452699.54]]]}},
{"type":"Feature","properties":{"kind":"Existing paving"},"geometry":{"type":"Polygon","coordinates":[[[119144.81,452660.91],[119154.52,452663.33],[119153.31,452668.18],[119143.6,452665.76],[119144.81,452660.91]]]}},
{"type":"Feature","properties":{"kind":"Existing ditch","name":"Sloot 37"},"geometry":{"type":"Polygon","coordinates":[[[119180.73,452712.11],[119177.94,452725.02],[119175.44,452734.32],[119174.01,452741.11],[119172.28,452748.21],[119170.47,452754.48],[119166.24,452770.66],[119163.96,452778.82],[119161.01,452792.91],[119158.88,452800.63],[119155.78,452812.01],[119152.78,452826.26],[119150.23,452838.53],[119148.31,452847.28],[119144.81,452846.42],[119148.19,452834.13],[119149.48,452826.31],[119152.51,452812.53],[119155.8,452800.38],[119158.82,452787.37],[119161.21,452778.15],[119162.82,452772.68],[119164.45,452766.86],[119166.14,452760.17],[119167.47,452753.68],[119170.08,452743.56],[119172.8,452732.31],[119175.48,452721.86],[119176.8,452716.59],[119177.83,452711.4],[119180.73,452712.11]]]}},
{"type":"Feature","properties":{"kind":"Existing ditch","name":"Sloot 38"},"geometry":{"type":"Polygon","coordinates":[[[119181.53,452710.27],[119185.26,452694.96],[119188.21,452681.79],[119192.68,452663.35],[119194.89,452654.16],[119198.44,452639.12],[119202.74,452620.43],[119205.06,452612.85],[119207.12,452605.63],[119209.91,452594.47],[119213.69,452577.69],[119216.91,452566.65],[119220.22,452551.08],[119222.05,452543.5],[119223.85,452535.91],[119227.67,452518.74],[119230.32,452519.38],[119226.75,452536.85],[119223.12,452551.66],[119220.27,452565.15],[119218.43,452572.08],[119216.39,452578.92],[119214.91,452585.16],[119213.16,452591.71],[119209.96,452604.26],[119205.57,452623.78],[119200.87,452640.12],[119197.58,452655.61],[119193.95,452668.07],[119191.58,452678.68],[119187.55,452698.39],[119184.35,452710.95],[119181.53,452710.27]]]}},
{"type":"Feature","properties":{"kind":"Existing ditch","name":"Sloot 39"},"geometry":{"type":"Polygon","coordinates":[[[119223.96,452722.91],[119222.16,452728.3],[119220.5,452734.08],[119218.85,452743.14],[119216.93,452750.3],[119214.07,452760.18],[119211.43,452769.83],[119208.27,452781.64],[119206.25,452789.52],[119202.7,452801.01],[119200.57,452809.17],[119199.09,452815.18],[119197.72,452821.2],[119196.36,452829.2],[119193.67,452838.44],[119191.55,452847.62],[119189.21,452857.5],[119186.39,452856.78],[119187.65,452851.98],[119188.57,452846.95],[119190.91,452837.14],[119193.09,452828.85],[119195.7,452819.0],[119197.61,452809.39],[119200.45,452799.57],[119202.37,452790.46],[119205.6,452779.3],[119207.91,452769.58],[119209.66,452764.15],[119211.37,452758.33],[119212.65,452752.24],[119215.84,452740.14],[119218.98,452730.47],[119220.45,452722.01],[119223.96,452722.91]]]}},
{"type":"Feature","properties":{"kind":"Existing ditch","name":"Sloot 40"},"geometry":{"type":"Polygon","coordinates":[[[119224.25,452720.9],[119227.66,452708.13],[119231.59,452692.91],[119234.62,452679.67],[119238.76,452663.55],[119239.99,452658.04],[119241.15,452652.78],[119244.67,452638.77],[119245.81,452632.76],[119247.18,452627.0],[119251.54,452610.67],[119253.58,452601.01],[119256.98,452586.78],[119259.12,452579.37],[119261.35,452571.67],[119264.17,452559.82],[119268.45,452543.76],[119271.85,452529.74],[119275.12,452530.56],[119272.17,452542.17],[119268.91,452554.41],[119264.31,452571.22],[119260.08,452586.62],[119258.12,452596.43],[119254.9,452609.68],[119252.9,452616.7],[119251.23,452623.79],[119249.62,452631.82],[119247.77,452639.56],[119245.91,452647.59],[119244.0,452655.92],[119241.39,452665.57],[119239.48,452672.94],[119237.68,452679.93],[119233.96,452695.61],[119232.31,452701.98],[119230.47,452708.73],[119227.24,452721.65],[119224.25,452720.9]]]}},
{"type":"Feature","properties":{"kind":"Existing paving"},"geometry":{"type":"Polygon","coordinates":[[[119230.2,452682.2],[119239.9,452684.62],[119238.69,452689.47],[119228.99,452687.05],[119230.2,452682.2]]]}},
{"type":"Feature","properties":{"kind":"Existing ditch","name":"Sloot 41"},"geometry":{"type":"Polygon","coordinates":[[[119266.28,452733.46],[119265.24,452738.64],[119264.04,452743.89],[119262.24,452750.4],[119259.59,452762.43],[119257.67,452769.63],[119255.09,452780.61],[119253.01,452788.49],[119250.32,452798.58],[119248.52,452804.18],[119245.2,452816.43],[119243.7,452821.91],[119241.35,452831.79],[119238.71,452842.58],[119236.27,452851.09],[119234.74,452857.22],[119232.3,452868.24],[119229.24,452867.46],[119231.52,452856.73],[119233.2,452851.71],[119234.24,452846.22],[119235.51,452840.67],[119237.64,452833.43],[119241.23,452820.69],[119243.31,452814.05],[119245.9,452802.99],[119247.96,452796.24],[119249.15,452790.47],[119250.63,452784.65],[119251.95,452778.96],[119255.49,452766.99],[119257.27,452758.73],[119259.31,452749.88],[119261.57,452742.08],[119263.44,452732.73],[119266.28,452733.46]]]}},
{"type":"Feature","properties":{"kind":"Existing ditch","name":"Sloot 42"},"geometry":{"type":"Polygon","coordinates":[[[119266.97,452731.57],[119270.59,452717.12],[119272.71,452708.79],[119276.84,452691.71],[119278.27,452685.51],[119279.92,452679.23],[119282.67,452668.36],[119286.12,452652.62],[119288.39,452645.5],[119291.26,452630.61],[119294.53,452616.55],[119298.18,452601.52],[119299.62,452592.84],[119303.29,452578.45],[119306.69,452563.48],[119308.73,452555.53],[119312.81,452539.97],[119315.56,452540.63],[119312.48,452553.17],[119310.03,452563.48],[119306.31,452578.36],[119304.73,452584.98],[119303.25,452591.45],[119300.71,452602.19],[119296.71,452620.18],[119295.17,452627.86],[119291.21,452644.36],[119288.48,452656.81],[119286.64,452665.39],[119281.93,452684.14],[119278.72,452696.87],[119275.17,452709.22],[119272.11,452721.88],[119269.8,452732.25],[119266.97,452731.57]]]}},
{"type":"Feature","properties":{"kind":"Existing ditch","name":"Sloot 43"},"geometry":{"type":"Polygon","coordinates":[[[119308.92,452744.09],[119306.33,452754.15],[119303.64,452765.18],[119301.61,452770.66],[119298.92,452780.89],[119296.29,452792.09],[119294.15,452800.32],[119292.3,452810.08],[119288.85,452823.26],[119286.32,452832.63],[119284.55,452841.35],[119282.25,452848.64],[119279.56,452857.79],[119277.02,452867.38],[119275.79,452873.07],[119274.43,452878.75],[119271.29,452877.94],[119273.29,452870.66],[119276.48,452857.87],[119279.25,452848.3],[119281.3,452841.23],[119284.75,452828.37],[119286.4,452821.13],[119287.89,452814.96],[119289.07,452808.67],[119291.27,452799.24],[119293.43,452792.26],[119295.63,452781.99],[119298.86,452770.06],[119300.91,452762.19],[119302.99,452755.04],[119305.95,452743.32],[119308.92,452744.09]]]}},
{"type":"Feature","properties":{"kind":"Existing ditch","name":"Sloot 44"},"geometry":{"type":"Polygon","coordinates":[[[119309.68,452742.2],[119310.96,452735.75],[119312.54,452728.96],[119316.29,452713.91],[119321.54,452693.08],[119324.45,452682.29],[119328.63,452664.86],[119334.02,452644.58],[119336.24,452636.49],[119338.8,452628.78],[119340.27,452621.52],[119342.08,452614.25],[119345.45,452601.79],[119350.12,452583.25],[119355.01,452564.58],[119358.19,452551.27],[119360.67,452551.89],[119359.11,452559.06],[119357.47,452566.13],[119352.65,452584.88],[119348.43,452602.38],[119345.95,452610.97],[119343.84,452619.59],[119340.9,452630.9],[119338.85,452639.48],[119336.7,452647.69],[119331.96,452664.84],[119329.24,452676.12],[119326.16,452687.37],[119323.27,452698.45],[119320.31,452709.69],[119315.95,452728.27],[119312.25,452742.85],[119309.68,452742.2]]]}},
{"type":"Feature","properties":{"kind":"Existing paving"},"geometry":{"type":"Polygon","coordinates":[[[119315.58,452703.49],[119325.29,452705.9],[119324.08,452710.76],[119314.38,452708.34],[119315.58,452703.49]]]}},
{"type":"Feature","properties":{"kind":"Existing ditch","name":"Sloot 45"},"geometry":{"type":"Polygon","coordinates":[[[119352.07,452754.86],[119349.6,452762.41],[119346.95,452773.3],[119344.34,452781.94],[119341.4,452795.05],[119339.25,452804.78],[119337.52,452810.68],[119334.66,452822.19],[119332.69,452830.38],[119329.21,452841.27],[119326.65,452850.79],[119324.35,452859.12],[119322.16,452867.8],[119318.55,452881.53],[119316.09,452889.14],[119313.06,452888.34],[119315.96,452879.24],[119318.68,452869.38],[119321.88,452858.08],[119323.71,452850.44],[119326.91,452838.16],[119329.24,452829.66],[119330.63,452824.9],[119332.11,452819.93],[119334.51,452810.12],[119336.52,452802.09],[119339.63,452790.86],[119341.31,452781.97],[119343.81,452774.06],[119345.26,452768.0],[119346.7,452761.82],[119348.84,452754.01],[119352.07,452754.86]]]}},
{"type":"Feature","properties":{"kind":"Existing ditch","name":"Sloot 46"},"geometry":{"type":"Polygon","coordinates":[[[119351.95,452752.73],[119355.47,452738.86],[119360.21,452719.69],[119364.64,452703.45],[119369.26,452687.54],[119371.95,452678.4],[119374.28,452669.09],[119380.57,452645.21],[119383.12,452635.9],[119387.63,452615.54],[119390.26,452604.51],[119393.0,452593.47],[119397.42,452578.11],[119401.12,452561.97],[119404.22,452562.76],[119400.07,452579.42],[119395.09,452598.64],[119393.09,452606.46],[119391.12,452613.91],[119385.86,452636.28],[119382.57,452647.72],[119378.2,452664.52],[119372.25,452687.24],[119369.59,452697.8],[119364.49,452716.57],[119359.81,452733.74],[119357.53,452743.8],[119355.04,452753.52],[119351.95,452752.73]]]}},
{"type":"Feature","properties":{"kind":"Existing ditch","name":"Sloot 47"},"geometry":{"type":"Polygon","coordinates":[[[119394.15,452765.33],[119391.47,452777.03],[119389.37,452785.82],[119386.89,452795.47],[119384.49,452804.88],[119381.3,452819.09],[119379.21,452826.27],[119375.88,452839.07],[119372.84,452849.18],[119371.18,452856.5],[119367.82,452869.48],[119366.01,452879.47],[119363.25,452889.41],[119360.99,452900.32],[119357.99,452899.57],[119360.48,452888.93],[119363.03,452876.64],[119365.23,452869.93],[119366.32,452864.81],[119367.5,452859.71],[119370.11,452849.29],[119372.6,452838.66],[119375.24,452828.98],[119377.03,452821.97],[119379.11,452815.01],[119381.16,452807.75],[119383.68,452795.95],[119385.98,452786.9],[119388.66,452776.64],[119389.84,452770.43],[119391.26,452764.61],[119394.15,452765.33]]]}},
{"type":"Feature","properties":{"kind":"Existing ditch","name":"Sloot 48"},"geometry":{"type":"Polygon","coordinates":[[[119394.82,452763.42],[119398.04,452752.81],[119399.65,452746.19],[119401.11,452739.66],[119405.83,452722.88],[119408.0,452714.82],[119412.72,452697.09],[119415.95,452685.51],[119418.13,452675.22],[119421.45,452663.5],[119425.54,452648.07],[119428.08,452635.23],[119431.1,452624.14],[119433.99,452612.14],[119438.72,452595.44],[119441.28,452585.55],[119443.03,452579.24],[119444.86,452572.87],[119447.25,452573.49],[119443.5,452589.35],[119441.88,452595.61],[119440.04,452601.74],[119437.83,452610.33],[119433.7,452625.4],[119431.2,452635.45],[119429.93,452641.95],[119428.38,452648.42],[119425.12,452661.66],[119421.84,452673.05],[119419.21,452685.91],[119414.93,452702.03],[119412.38,452711.56],[119407.59,452727.16],[119404.79,452738.01],[119401.08,452752.1],[119398.17,452764.29],[119394.82,452763.42]]]}},
{"type":"Feature","properties":{"kind":"Existing paving"},"geometry":{"type":"Polygon","coordinates":[[[119400.97,452724.77],[119410.67,452727.19],[119409.46,452732.05],[119399.76,452729.63],[119400.97,452724.77]]]}},
{"type":"Feature","properties":{"kind":"Existing ditch","name":"Sloot 49"},"geometry":{"type":"Polygon","coordinates":[[[119436.87,452775.99],[119434.66,452787.84],[119431.32,452799.14],[119429.82,452807.72],[119426.94,452818.37],[119424.28,452828.19],[119420.98,452839.82],[119418.3,452849.65],[119415.6,452859.26],[119413.65,452867.39],[119410.38,452880.89],[119408.19,452888.94],[119405.82,452898.76],[119402.92,452910.78],[119399.93,452910.02],[119402.04,452901.97],[119404.02,452891.57],[119406.17,452884.64],[119408.11,452877.96],[119409.97,452870.52],[119412.72,452859.72],[119416.36,452846.77],[119418.47,452836.84],[119420.62,452829.65],[119422.05,452823.78],[119423.87,452818.26],[119426.67,452805.9],[119429.64,452794.25],[119432.22,452784.87],[119434.08,452775.27],[119436.87,452775.99]]]}},
{"type":"Feature","properties":{"kind":"Existing ditch","name":"Sloot 50"},"geometry":{"type":"Polygon","coordinates":[[[119437.5,452774.1],[119439.31,452766.81],[119440.9,452759.54],[119444.63,452744.63],[119447.16,452733.21],[119451.89,452712.5],[119453.33,452705.4],[119454.94,452698.66],[119457.31,452688.29],[119461.6,452669.24],[119466.04,452652.52],[119468.95,452640.58],[119472.79,452623.36],[119476.07,452610.03],[119480.24,452595.07],[119482.89,452582.38],[119486.17,452583.16],[119484.39,452590.82],[119482.24,452598.58],[119478.87,452613.33],[119474.7,452629.68],[119472.22,452639.55],[119470.08,452646.67],[119468.24,452653.86],[119464.39,452670.65],[119460.1,452689.81],[119458.33,452698.74],[119453.53,452718.89],[119452.18,452724.64],[119451.16,452730.33],[119447.3,452747.92],[119444.96,452756.97],[119440.74,452774.86],[119437.5,452774.1]]]}},
{"type":"Feature","properties":{"kind":"Existing ditch","name":"Sloot 51"},"geometry":{"type":"Polygon","coordinates":[[[119479.82,452786.68],[119476.92,452800.28],[119474.73,452808.76],[119472.06,452821.01],[119470.46,452827.4],[119468.92,452833.76],[119466.58,452844.08],[119463.62,452856.64],[119461.3,452867.87],[119458.74,452877.59],[119455.57,452890.0],[119453.47,452897.06],[119450.25,452909.78],[119447.56,452921.89],[119444.87,452921.24],[119447.64,452907.45],[119449.21,452901.29],[119453.56,452885.88],[119456.38,452873.77],[119458.23,452866.1],[119460.87,452855.52],[119463.79,452842.4],[119466.45,452833.13],[119467.75,452826.64],[119469.24,452820.31],[119471.14,452810.52],[119474.78,452796.42],[119476.8,452785.95],[119479.82,452786.68]]]}},
{"type":"Feature","properties":{"kind":"Existing ditch","name":"Sloot 52"},"geometry":{"type":"Polygon","coordinates":[[[119480.32,452784.75],[119484.62,452768.13],[119488.22,452753.15],[119490.55,452743.18],[119493.05,452733.23],[119496.43,452718.37],[119498.4,452710.65],[119500.08,452703.27],[119503.3,452690.92],[119504.92,452683.51],[119506.87,452676.4],[119512.14,452658.09],[119514.13,452650.23],[119516.23,452642.51],[119521.02,452624.5],[119523.2,452615.6],[119525.61,452606.71],[119528.47,452593.72],[119531.41,452594.47],[119527.13,452612.93],[119523.76,452626.98],[119521.77,452634.04],[119519.55,452640.93],[119517.78,452648.11],[119515.64,452654.98],[119510.98,452674.89],[119507.54,452686.18],[119504.94,452697.11],[119502.33,452708.41],[119499.84,452717.94],[119494.57,452739.83],[119492.84,452747.4],[119491.1,452755.35],[119486.37,452773.3],[119483.55,452785.57],[119480.32,452784.75]]]}},
{"type":"Feature","properties":{"kind":"Existing paving"},"geometry":{"type":"Polygon","coordinates":[[[119486.36,452746.06],[119496.06,452748.48],[119494.85,452753.33],[119485.15,452750.91],[119486.36,452746.06]]]}},
{"type":"Feature","properties":{"kind":"Existing ditch","name":"Bovenwetering"},"geometry":{"type":"Polygon","coordinates":[[[118266.25,452910.86],[118275.62,452913.87],[118293.11,452917.55],[118302.54,452920.48],[118317.29,452923.37],[118331.09,452927.52],[118341.89,452930.3],[118353.28,452932.72],[118366.25,452936.05],[118378.09,452940.01],[118391.71,452942.77],[118406.62,452947.53],[118415.26,452949.11],[118432.2,452953.09],[118442.02,452956.05],[118457.09,452959.25],[118468.63,452962.01],[118482.92,452964.81],[118492.83,452967.9],[118505.49,452970.33],[118514.69,452972.2],[118527.71,452975.95],[118543.27,452979.78],[118557.11,452982.89],[118565.92,452985.24],[118581.92,452989.27],[118590.69,452991.65],[118607.36,452996.57],[118619.68,452999.22],[118628.89,453002.41],[118642.93,453005.62],[118657.49,453009.05],[118667.77,453011.66],[118683.58,453016.34],[118691.11,453017.94],[118705.91,453021.93],[118715.98,453023.37],[118731.53,453027.66],[118745.03,453030.92],[118757.43,453033.79],[118768.92,453036.87],[118782.97,453040.18],[118791.5,453042.16],[118804.93,453045.92],[118819.27,453048.95],[118817.08,453057.72],[118807.62,453055.08],[118793.14,453051.4],[118782.37,453049.24],[118764.9,453045.02],[118752.43,453041.46],[118742.33,453039.31],[118730.82,453036.66],[118717.42,453033.02],[118702.94,453030.4],[118691.95,453027.19],[118681.1,453024.31],[118665.83,453020.91],[118653.81,453017.94],[118643.59,453015.68],[118626.66,453010.19],[118617.36,453008.35],[118600.29,453003.64],[118590.11,453001.02],[118580.74,452998.41],[118568.0,452995.43],[118554.6,452991.84],[118541.81,452988.68],[118530.97,452985.54],[118514.54,452982.1],[118504.53,452979.8],[118492.6,452976.49],[118479.5,452973.38],[118461.97,452970.0],[118456.12,452968.38],[118450.21,452966.55],[118441.3,452964.5],[118425.73,452961.41],[118413.67,452958.26],[118404.25,452955.75],[118388.54,452951.49],[118376.04,452948.8],[118371.07,452947.25],[118365.72,452945.98],[118353.37,452942.66],[118339.84,452938.74],[118328.38,452936.02],[118313.38,452932.08],[118298.66,452928.74],[118290.66,452926.87],[118278.32,452923.75],[118263.87,452920.39],[118266.25,452910.86]]]}},
{"type":"Feature","properties":{"kind":"Existing ditch","name":"Sloot 53"},"geometry":{"type":"Polygon","coordinates":[[[118283.41,452921.25],[118281.44,452931.81],[118279.24,452940.79],[118276.77,452949.63],[118273.29,452963.5],[118269.36,452978.53],[118267.36,452987.07],[118262.56,453006.73],[118259.13,453019.27],[118256.22,453030.39],[118251.32,453046.23],[118247.17,453062.33],[118245.14,453072.22],[118240.57,453089.45],[118236.91,453102.96],[118234.18,453114.07],[118231.62,453113.42],[118235.08,453099.87],[118236.41,453093.79],[118237.62,453087.59],[118241.97,453070.07],[118245.91,453056.73],[118248.28,453046.24],[118250.52,453038.32],[118252.49,453030.31],[118256.92,453015.72],[118259.36,453006.39],[118263.16,452992.0],[118266.52,452978.1],[118268.26,452971.56],[118269.81,452964.85],[118274.18,452947.91],[118277.93,452931.69],[118280.64,452920.55],[118283.41,452921.25]]]}},
{"type":"Feature","properties":{"kind":"Existing ditch","name":"Sloot 54"},"geometry":{"type":"Polygon","coordinates":[[[118283.96,452919.31],[118286.16,452910.84],[118290.37,452897.63],[118292.49,452889.12],[118295.54,452878.0],[118298.17,452867.78],[118300.49,452857.81],[118302.85,452847.79],[118305.23,452839.65],[118306.57,452832.33],[118308.5,452825.63],[118310.05,452819.17],[118312.37,452810.11],[118313.71,452804.4],[118315.36,452798.63],[118316.97,452790.47],[118319.97,452791.24],[118317.72,452801.49],[118315.24,452810.37],[118313.44,452816.77],[118311.86,452823.1],[118309.86,452831.47],[118307.94,452839.69],[118306.01,452849.1],[118302.73,452861.33],[118300.34,452870.1],[118297.44,452880.88],[118294.91,452891.92],[118292.64,452900.31],[118289.8,452909.38],[118287.1,452920.11],[118283.96,452919.31]]]}},
{"type":"Feature","properties":{"kind":"Existing paving"},"geometry":{"type":"Polygon","coordinates":[[[118290.26,452880.7],[118299.96,452883.12],[118298.75,452887.97],[118289.05,452885.55],[118290.26,452880.7]]]}},
{"type":"Feature","properties":{"kind":"Existing ditch","name":"Sloot 55"},"geometry":{"type":"Polygon","coordinates":[[[118326.27,452931.93],[118323.88,452941.94],[118321.77,452951.59],[118319.96,452959.23],[118318.25,452966.92],[118314.8,452981.79],[118310.74,452999.87],[118307.4,453014.05],[118305.14,453023.58],[118302.72,453032.72],[118300.44,453042.75],[118295.91,453057.92],[118291.87,453074.08],[118287.46,453093.35],[118283.77,453107.5],[118279.64,453125.39],[118276.71,453124.68],[118280.03,453110.68],[118284.63,453090.32],[118289.01,453074.35],[118292.68,453059.13],[118297.41,453040.24],[118300.34,453029.32],[118305.53,453009.18],[118307.99,452997.11],[118313.17,452975.76],[118314.9,452966.32],[118319.26,452950.12],[118323.79,452931.32],[118326.27,452931.93]]]}},
{"type":"Feature","properties":{"kind":"Existing ditch","name":"Sloot 56"},"geometry":{"type":"Polygon","coordinates":[[[118327.18,452930.11],[118328.59,452922.51],[118331.76,452911.31],[118333.28,452905.6],[118334.62,452900.04],[118337.78,452888.34],[118338.84,452881.92],[118340.15,452876.36],[118341.18,452871.19],[118343.69,452861.91],[118345.78,452851.05],[118348.56,452840.43],[118350.85,452830.69],[118353.09,452822.53],[118355.77,452811.86],[118358.39,452800.82],[118361.16,452801.49],[118358.35,452813.61],[118356.14,452820.64],[118354.54,452829.12],[118350.95,452842.09],[118348.75,452851.48],[118347.71,452858.77],[118344.58,452871.12],[118342.03,452881.37],[118339.52,452891.38],[118338.63,452896.63],[118337.35,452901.5],[118334.69,452910.94],[118332.16,452921.44],[118329.66,452930.71],[118327.18,452930.11]]]}},
{"type":"Feature","properties":{"kind":"Existing ditch","name":"Sloot 57"},"geometry":{"type":"Polygon","coordinates":[[[118369.02,452942.59],[118366.63,452952.47],[118363.46,452966.09],[118361.74,452973.29],[118360.1,452980.17],[118358.1,452987.59],[118355.75,452995.01],[118352.41,453008.35],[118350.3,453015.44],[118348.35,453022.73],[118346.84,453030.72],[118343.04,453044.54],[118338.92,453060.56],[118336.14,453073.9],[118333.23,453086.01],[118331.4,453094.09],[118327.11,453110.36],[118325.8,453115.38],[118324.59,453120.57],[118321.0,453135.71],[118318.2,453135.01],[118321.19,453122.82],[118324.66,453107.49],[118327.55,453095.73],[118329.7,453086.44],[118333.81,453070.34],[118336.65,453058.76],[118340.67,453041.94],[118344.15,453028.86],[118346.92,453017.78],[118349.4,453008.46],[118354.08,452990.25],[118355.88,452982.78],[118359.79,452966.87],[118362.54,452956.51],[118366.08,452941.86],[118369.02,452942.59]]]}},
{"type":"Feature","properties":{"kind":"Existing ditch","name":"Sloot 58"},"geometry":{"type":"Polygon","coordinates":[[[118369.91,452940.77],[118371.38,452933.66],[118373.29,452925.36],[118376.03,452915.1],[118379.01,452904.83],[118380.04,452898.02],[118381.89,452891.13],[118384.86,452878.83],[118386.93,452870.5],[118388.32,452864.28],[118389.64,452858.45],[118391.08,452852.84],[118392.73,452844.12],[118393.83,452838.19],[118396.13,452827.71],[118398.37,452820.06],[118400.37,452811.29],[118403.42,452812.02],[118401.18,452819.24],[118399.49,452828.21],[118397.05,452838.46],[118395.04,452847.94],[118392.71,452856.45],[118391.67,452863.52],[118389.19,452872.38],[118387.73,452881.07],[118385.54,452890.76],[118383.53,452896.54],[118382.38,452902.25],[118381.28,452908.07],[118379.6,452913.96],[118376.57,452925.64],[118375.03,452932.5],[118372.28,452941.33],[118369.91,452940.77]]]}},
{"type":"Feature","properties":{"kind":"Existing paving"},"geometry":{"type":"Polygon","coordinates":[[[118375.64,452901.99],[118385.35,452904.41],[118384.14,452909.26],[118374.43,452906.84],[118375.64,452901.99]]]}},
{"type":"Feature","properties":{"kind":"Existing ditch","name":"Sloot 59"},"geometry":{"type":"Polygon","coordinates":[[[118411.93,452953.28],[118407.27,452973.3],[118405.82,452979.15],[118404.56,452984.78],[118400.11,453003.38],[118398.04,453012.48],[118395.68,453021.84],[118392.64,453034.01],[118389.1,453049.87],[118385.1,453064.9],[118380.32,453083.78],[118377.4,453095.22],[118373.41,453112.06],[118368.72,453129.39],[118366.86,453137.92],[118365.19,453146.72],[118362.0,453145.95],[118363.86,453138.6],[118365.73,453131.05],[118369.36,453114.39],[118371.59,453104.98],[118374.18,453095.93],[118375.71,453089.81],[118377.41,453083.82],[118379.93,453074.0],[118382.21,453063.94],[118386.39,453048.04],[118389.68,453034.2],[118393.34,453020.26],[118397.6,453000.95],[118400.83,452986.83],[118404.06,452972.46],[118408.58,452952.47],[118411.93,452953.28]]]}},
{"type":"Feature","properties":{"kind":"Existing ditch","name":"Sloot 60"},"geometry":{"type":"Polygon","coordinates":[[[118412.57,452951.38],[118414.51,452943.13],[118417.0,452932.67],[118419.12,452927.09],[118420.74,452919.04],[118423.58,452908.57],[118426.73,452898.96],[118428.02,452892.35],[118429.43,452886.7],[118430.88,452880.68],[118432.52,452874.1],[118435.34,452864.29],[118436.39,452857.73],[118438.68,452848.36],[118441.03,452839.9],[118442.17,452834.78],[118443.58,452829.69],[118445.73,452822.58],[118448.15,452823.2],[118445.75,452832.03],[118444.43,452839.11],[118441.75,452850.61],[118439.35,452858.42],[118438.06,452864.83],[118436.11,452874.55],[118433.81,452881.91],[118430.55,452893.92],[118429.2,452901.49],[118426.49,452909.88],[118425.13,452914.71],[118423.8,452919.53],[118422.29,452925.11],[118420.96,452930.45],[118419.28,452935.95],[118417.14,452945.56],[118415.27,452952.08],[118412.57,452951.38]]]}},
{"type":"Feature","properties":{"kind":"Existing ditch","name":"Sloot 61"},"geometry":{"type":"Polygon","coordinates":[[[118454.67,452963.93],[118452.65,452970.84],[118450.85,452977.88],[118448.27,452989.59],[118443.87,453006.03],[118441.0,453020.31],[118437.31,453034.84],[118434.53,453048.96],[118432.38,453057.66],[118430.7,453066.28],[118428.84,453074.78],[118427.07,453081.39],[118425.66,453088.26],[118422.12,453102.46],[118418.45,453118.05],[118415.39,453129.81],[118412.07,453142.42],[118408.43,453157.5],[118405.46,453156.79],[118408.28,453144.4],[118412.18,453130.39],[118416.55,453112.45],[118418.76,453103.08],[118420.83,453094.03],[118423.09,453085.14],[118424.76,453076.86],[118427.08,453066.97],[118428.61,453062.11],[118429.79,453057.29],[118432.07,453044.87],[118433.37,453039.41],[118434.38,453033.74],[118438.91,453016.12],[118442.02,453002.6],[118443.33,452997.03],[118444.37,452991.72],[118448.8,452973.72],[118451.64,452963.21],[118454.67,452963.93]]]}},
{"type":"Feature","properties":{"kind":"Existing ditch","name":"Sloot 62"},"geometry":{"type":"Polygon","coordinates":[[[118454.73,452961.87],[118457.57,452951.31],[118458.76,452945.64],[118460.32,452940.01],[118462.03,452933.1],[118464.75,452922.51],[118468.01,452910.0],[118469.61,452904.22],[118471.65,452898.36],[118473.37,452892.54],[118474.72,452887.04],[118476.22,452881.47],[118478.67,452874.3],[118482.13,452862.0],[118485.0,452851.03],[118487.47,452842.37],[118489.97,452833.59],[118492.29,452834.22],[118489.21,452845.95],[118486.89,452855.08],[118484.97,452861.9],[118480.91,452875.57],[118478.31,452884.3],[118475.32,452894.99],[118474.0,452900.04],[118472.46,452905.33],[118470.5,452914.25],[118467.59,452923.51],[118465.97,452931.77],[118463.0,452943.08],[118460.18,452955.19],[118457.86,452962.71],[118454.73,452961.87]]]}},
{"type":"Feature","properties":{"kind":"Existing paving"},"geometry":{"type":"Polygon","coordinates":[[[118461.03,452923.28],[118470.73,452925.7],[118469.52,452930.55],[118459.82,452928.13],[118461.03,452923.28]]]}},
{"type":"Feature","properties":{"kind":"Existing ditch","name":"Sloot 63"},"geometry":{"type":"Polygon","coordinates":[[[118497.52,452974.61],[118495.33,452983.08],[118493.11,452991.77],[118490.47,453002.94],[118486.72,453020.51],[118483.11,453032.9],[118479.78,453045.43],[118474.44,453066.53],[118473.44,453072.39],[118472.07,453077.88],[118467.61,453094.76],[118463.65,453111.41],[118462.25,453118.65],[118460.71,453126.28],[118457.88,453138.31],[118454.67,453151.2],[118450.61,453168.02],[118448.19,453167.44],[118451.46,453153.82],[118455.09,453137.11],[118458.96,453120.04],[118461.71,453108.85],[118463.05,453101.75],[118464.65,453094.8],[118468.33,453081.3],[118472.84,453061.59],[118476.96,453046.26],[118478.92,453038.81],[118480.87,453031.66],[118484.88,453014.88],[118486.64,453006.24],[118488.39,452999.27],[118489.97,452992.3],[118494.28,452973.84],[118497.52,452974.61]]]}},
{"type":"Feature","properties":{"kind":"Existing ditch","name":"Sloot 64"},"geometry":{"type":"Polygon","coordinates":[[[118497.99,452972.7],[118500.47,452961.65],[118503.58,452948.51],[118505.83,452938.97],[118507.11,452931.78],[118508.36,452926.44],[118509.97,452921.28],[118513.1,452910.48],[118516.08,452897.38],[118518.84,452886.08],[118521.65,452874.43],[118524.83,452862.32],[118526.11,452856.84],[118527.31,452850.16],[118528.83,452843.32],[118532.01,452844.08],[118530.47,452850.36],[118528.78,452856.26],[118526.29,452867.97],[118524.96,452874.22],[118523.26,452881.24],[118521.81,452888.11],[118519.57,452897.3],[118516.45,452907.94],[118513.78,452918.84],[118511.68,452928.19],[118508.4,452939.69],[118505.51,452951.88],[118503.65,452960.99],[118502.09,452967.33],[118500.85,452973.39],[118497.99,452972.7]]]}},
{"type":"Feature","properties":{"kind":"Existing ditch","name":"Sloot 65"},"geometry":{"type":"Polygon","coordinates":[[[118539.85,452985.18],[118535.96,453003.5],[118532.47,453017.68],[118528.13,453034.47],[118523.14,453054.35],[118518.63,453074.39],[118512.97,453094.93],[118509.34,453110.44],[118505.2,453124.56],[118501.82,453139.0],[118496.94,453161.57],[118494.68,453169.82],[118492.4,453178.44],[118489.52,453177.74],[118494.77,453156.26],[118495.94,453151.3],[118497.47,453145.96],[118501.61,453128.55],[118505.76,453110.67],[118510.11,453094.05],[118516.05,453071.71],[118519.94,453057.02],[118522.26,453047.85],[118524.65,453038.3],[118528.56,453019.81],[118533.28,452998.76],[118537.0,452984.48],[118539.85,452985.18]]]}},
{"type":"Feature","properties":{"kind":"Existing ditch","name":"Sloot 66"},"geometry":{"type":"Polygon","coordinates":[[[118540.67,452983.32],[118542.74,452974.44],[118544.26,452967.7],[118545.78,452961.16],[118548.44,452950.9],[118550.99,452941.11],[118553.39,452930.76],[118556.78,452916.48],[118559.72,452906.68],[118562.89,452895.54],[118564.68,452886.82],[118566.27,452880.85],[118568.02,452874.89],[118571.54,452862.52],[118573.6,452854.45],[118576.48,452855.2],[118574.05,452864.49],[118570.94,452876.89],[118569.07,452883.45],[118567.51,452889.69],[118564.66,452900.5],[118562.27,452907.56],[118559.59,452919.03],[118558.09,452925.3],[118556.25,452931.96],[118554.11,452939.58],[118550.48,452953.84],[118549.46,452958.92],[118548.37,452963.69],[118546.4,452971.62],[118543.32,452984.01],[118540.67,452983.32]]]}},
{"type":"Feature","properties":{"kind":"Existing paving"},"geometry":{"type":"Polygon","coordinates":[[[118546.41,452944.57],[118556.12,452946.99],[118554.91,452951.84],[118545.2,452949.42],[118546.41,452944.57]]]}},
{"type":"Feature","properties":{"kind":"Existing ditch","name":"Sloot 67"},"geometry":{"type":"Polygon","coordinates":[[[118582.71,452995.88],[118579.64,453008.41],[118578.23,453014.2],[118576.49,453020.28],[118572.87,453035.07],[118569.95,453047.19],[118567.15,453059.35],[118563.47,453074.72],[118560.34,453087.0],[118557.84,453095.93],[118553.45,453113.09],[118551.01,453122.35],[118546.7,453138.57],[118543.95,453149.1],[118540.89,453160.85],[118537.41,453173.51],[118535.42,453181.05],[118533.71,453188.75],[118531.05,453188.08],[118532.29,453183.09],[118533.35,453178.23],[118537.35,453163.34],[118541.06,453147.64],[118542.39,453142.84],[118543.96,453137.82],[118547.53,453125.51],[118550.18,453113.9],[118554.4,453098.04],[118557.07,453087.47],[118560.27,453073.71],[118564.86,453056.84],[118566.12,453051.9],[118567.18,453046.69],[118570.41,453032.3],[118572.49,453022.99],[118576.51,453008.61],[118579.58,452995.09],[118582.71,452995.88]]]}},
{"type":"Feature","properties":{"kind":"Existing ditch","name":"Sloot 68"},"geometry":{"type":"Polygon","coordinates":[[[118582.96,452993.89],[118585.55,452983.44],[118587.0,452977.14],[118588.9,452968.55],[118591.12,452959.2],[118593.16,452952.29],[118595.31,452944.15],[118597.13,452935.47],[118600.69,452923.32],[118601.93,452918.24],[118604.65,452906.77],[118606.72,452897.58],[118607.4,452892.43],[118610.38,452880.97],[118611.78,452874.6],[118612.63,452869.47],[118613.83,452864.52],[118617.17,452865.31],[118615.41,452873.22],[118612.4,452884.17],[118610.38,452892.75],[118609.52,452899.51],[118606.68,452908.91],[118604.71,452917.34],[118603.2,452925.56],[118601.1,452933.34],[118597.93,452944.37],[118595.58,452953.5],[118594.19,452960.87],[118592.17,452969.36],[118590.09,452976.06],[118589.08,452981.17],[118587.81,452986.04],[118586.0,452994.62],[118582.96,452993.89]]]}},
{"type":"Feature","properties":{"kind":"Existing ditch","name":"Sloot 69"},"geometry":{"type":"Polygon","coordinates":[[[118625.31,453006.5],[118622.47,453016.95],[118620.08,453026.75],[118617.47,453036.72],[118614.99,453047.47],[118611.36,453061.96],[118610.24,453066.96],[118609.12,453072.21],[118607.47,453079.51],[118606.0,453087.0],[118601.57,453103.1],[118597.9,453116.86],[118594.06,453133.07],[118592.74,453138.3],[118591.05,453143.58],[118586.83,453158.63],[118583.91,453169.7],[118580.32,453186.56],[118576.66,453199.46],[118573.8,453198.74],[118577.25,453185.53],[118581.19,453169.17],[118583.16,453162.18],[118584.74,453155.04],[118586.68,453148.67],[118588.35,453142.55],[118591.52,453131.42],[118594.62,453117.51],[118599.28,453100.03],[118601.7,453090.6],[118605.24,453075.91],[118607.44,453066.57],[118609.63,453057.62],[118611.22,453049.89],[118615.1,453034.17],[118618.38,453022.34],[118622.38,453005.76],[118625.31,453006.5]]]}},
{"type":"Feature","properties":{"kind":"Existing ditch","name":"Sloot 70"},"geometry":{"type":"Polygon","coordinates":[[[118626.01,453004.59],[118628.5,452995.85],[118631.41,452983.49],[118634.66,452972.97],[118636.38,452967.18],[118639.12,452957.18],[118641.77,452946.54],[118644.56,452935.44],[118646.52,452926.52],[118648.38,452919.69],[118649.9,452913.02],[118652.12,452904.29],[118654.94,452893.44],[118656.65,452887.57],[118658.16,452881.64],[118659.72,452875.92],[118662.76,452876.72],[118661.01,452882.59],[118659.64,452888.84],[118656.96,452898.37],[118655.12,452904.53],[118652.53,452915.97],[118650.59,452924.2],[118648.99,452931.05],[118647.07,452937.58],[118644.74,452945.25],[118642.34,452956.3],[118638.96,452967.78],[118637.14,452976.16],[118634.61,452984.31],[118631.14,452997.57],[118628.66,453005.29],[118626.01,453004.59]]]}},
{"type":"Feature","properties":{"kind":"Existing paving"},"geometry":{"type":"Polygon","coordinates":[[[118631.8,452965.86],[118641.5,452968.28],[118640.29,452973.13],[118630.59,452970.71],[118631.8,452965.86]]]}},
{"type":"Feature","properties":{"kind":"Existing ditch","name":"Sloot 71"},"geometry":{"type":"Polygon","coordinates":[[[118668.13,453017.19],[118664.9,453030.63],[118660.42,453047.38],[118658.18,453055.59],[118652.57,453075.25],[118649.26,453088.21],[118646.24,453097.59],[118643.27,453110.31],[118637.99,453130.48],[118634.41,453144.05],[118632.19,453153.35],[118628.16,453168.22],[118626.52,453175.45],[118624.95,453182.37],[118622.79,453190.61],[118620.24,453198.73],[118617.63,453209.69],[118615.05,453209.01],[118618.1,453194.89],[118621.87,453180.08],[118625.93,453165.55],[118628.76,453152.97],[118632.3,453139.44],[118635.8,453125.42],[118638.54,453115.95],[118643.74,453096.94],[118647.2,453082.72],[118650.04,453073.13],[118653.66,453059.98],[118657.58,453044.56],[118662.12,453027.24],[118663.72,453021.65],[118665.06,453016.39],[118668.13,453017.19]]]}},
{"type":"Feature","properties":{"kind":"Existing ditch","name":"Sloot 72"},"geometry":{"type":"Polygon","coordinates":[[[118668.35,453015.16],[118670.32,453007.07],[118672.58,452998.94],[118673.98,452993.63],[118675.27,452988.24],[118677.08,452980.99],[118679.47,452971.35],[118681.88,452961.62],[118682.87,452956.23],[118684.0,452950.91],[118685.37,452945.91],[118687.51,452937.63],[118688.92,452930.69],[118691.82,452920.13],[118693.21,452913.59],[118695.97,452903.19],[118698.02,452896.08],[118700.43,452886.09],[118703.33,452886.81],[118702.07,452893.41],[118699.23,452903.11],[118697.29,452910.92],[118695.98,452916.39],[118694.6,452922.25],[118691.75,452931.44],[118690.38,452937.26],[118687.67,452948.2],[118686.59,452954.78],[118683.68,452965.64],[118682.43,452971.02],[118680.72,452980.42],[118679.63,452985.26],[118678.28,452990.42],[118675.71,452998.37],[118674.15,453005.32],[118671.09,453015.85],[118668.35,453015.16]]]}},
{"type":"Feature","properties":{"kind":"Existing ditch","name":"Sloot 73"},"geometry":{"type":"Polygon","coordinates":[[[118710.65,453027.79],[118706.69,453043.66],[118703.17,453055.53],[118701.27,453064.9],[118696.01,453081.92],[118694.9,453087.32],[118693.57,453092.94],[118690.05,453103.72],[118687.41,453115.36],[118683.72,453128.13],[118679.92,453142.58],[118676.85,453155.56],[118673.0,453171.02],[118670.45,453181.07],[118666.44,453195.67],[118662.89,453210.2],[118660.6,453220.4],[118657.53,453219.6],[118661.58,453204.76],[118664.12,453193.57],[118667.02,453182.76],[118671.11,453165.51],[118673.41,453156.95],[118678.01,453139.35],[118680.08,453130.01],[118683.32,453117.24],[118687.85,453102.43],[118690.27,453092.58],[118691.79,453086.97],[118693.29,453081.49],[118697.86,453064.65],[118701.64,453050.19],[118704.46,453041.24],[118707.88,453027.06],[118710.65,453027.79]]]}},
{"type":"Feature","properties":{"kind":"Existing ditch","name":"Sloot 74"},"geometry":{"type":"Polygon","coordinates":[[[118711.01,453025.83],[118714.33,453011.48],[118716.63,453003.4],[118717.37,452997.84],[118718.42,452992.38],[118721.64,452977.72],[118724.12,452966.76],[118727.11,452953.74],[118729.52,452943.64],[118731.4,452934.33],[118734.68,452922.15],[118736.06,452915.65],[118737.83,452909.36],[118741.05,452896.24],[118743.8,452896.88],[118740.5,452910.25],[118738.68,452917.45],[118734.86,452932.68],[118732.14,452946.36],[118729.42,452957.67],[118726.8,452969.89],[118724.47,452978.51],[118721.84,452993.44],[118719.72,453001.74],[118716.23,453016.76],[118714.07,453026.53],[118711.01,453025.83]]]}},
{"type":"Feature","properties":{"kind":"Existing paving"},"geometry":{"type":"Polygon","coordinates":[[[118717.19,452987.15],[118726.89,452989.56],[118725.68,452994.42],[118715.98,452992.0],[118717.19,452987.15]]]}},
{"type":"Feature","properties":{"kind":"Existing ditch","name":"Sloot 75"},"geometry":{"type":"Polygon","coordinates":[[[118753.56,453038.49],[118748.44,453057.05],[118746.53,453063.3],[118744.57,453069.79],[118742.36,453078.25],[118740.13,453087.0],[118737.68,453095.81],[118735.57,453104.54],[118733.11,453113.81],[118730.45,453123.0],[118725.41,453146.04],[118721.75,453158.46],[118716.42,453181.46],[118712.95,453195.59],[118708.29,453213.0],[118703.37,453231.07],[118700.56,453230.33],[118703.97,453216.33],[118710.5,453192.09],[118713.69,453180.73],[118719.27,453158.26],[118722.37,453145.36],[118726.5,453126.97],[118728.98,453118.11],[118731.6,453109.05],[118735.6,453093.56],[118740.88,453073.16],[118745.5,453056.77],[118748.12,453047.16],[118750.61,453037.72],[118753.56,453038.49]]]}},
{"type":"Feature","properties":{"kind":"Existing ditch","name":"Sloot 76"},"geometry":{"type":"Polygon","coordinates":[[[118753.51,453036.37],[118755.08,453031.12],[118756.8,453025.65],[118760.45,453010.63],[118761.94,453004.68],[118763.4,452998.53],[118765.18,452991.32],[118768.56,452978.6],[118770.24,452973.15],[118771.61,452967.5],[118775.29,452953.55],[118777.23,452947.44],[118779.07,452941.38],[118781.59,452932.79],[118784.42,452920.78],[118787.8,452907.85],[118790.87,452908.66],[118788.24,452919.17],[118786.34,452925.74],[118784.53,452931.93],[118781.86,452942.05],[118778.04,452955.1],[118776.6,452961.2],[118774.82,452966.93],[118771.61,452978.07],[118768.39,452990.38],[118766.22,452999.4],[118763.15,453011.62],[118760.26,453022.54],[118756.44,453037.14],[118753.51,453036.37]]]}},
{"type":"Feature","properties":{"kind":"Existing ditch","name":"Sloot 77"},"geometry":{"type":"Polygon","coordinates":[[[118795.9,453049.04],[118793.41,453060.04],[118788.24,453079.97],[118786.01,453089.55],[118781.94,453103.5],[118779.66,453111.99],[118777.42,453120.38],[118774.13,453131.3],[118772.69,453136.97],[118771.47,453142.58],[118767.7,453156.5],[118764.02,453171.38],[118759.73,453188.07],[118757.35,453198.71],[118753.58,453213.73],[118752.08,453219.6],[118750.6,453225.34],[118745.9,453241.66],[118743.0,453240.91],[118746.51,453227.21],[118749.82,453215.4],[118752.03,453206.54],[118754.56,453197.45],[118757.72,453182.76],[118759.28,453176.2],[118761.02,453169.62],[118762.54,453163.42],[118763.86,453157.62],[118765.45,453152.3],[118767.22,453147.31],[118771.1,453132.46],[118774.63,453119.12],[118778.36,453104.03],[118782.55,453089.99],[118784.24,453083.78],[118785.91,453077.54],[118789.2,453063.12],[118793.17,453048.33],[118795.9,453049.04]]]}},
{"type":"Feature","properties":{"kind":"Existing ditch","name":"Sloot 78"},"geometry":{"type":"Polygon","coordinates":[[[118796.2,453047.05],[118799.5,453034.96],[118801.18,453027.22],[118804.01,453015.91],[118806.71,453005.5],[118808.75,452995.71],[118811.67,452982.31],[118814.24,452972.07],[118817.51,452958.2],[118819.76,452949.62],[118822.76,452937.67],[118824.22,452931.64],[118825.66,452925.96],[118828.16,452917.94],[118831.18,452918.68],[118827.84,452929.96],[118825.77,452938.6],[118822.21,452953.35],[118820.25,452959.61],[118817.61,452970.12],[118814.34,452984.66],[118812.6,452993.18],[118811.31,452998.8],[118809.86,453004.32],[118808.12,453013.71],[118805.13,453025.42],[118802.5,453036.15],[118799.36,453047.82],[118796.2,453047.05]]]}},
{"type":"Feature","properties":{"kind":"Existing paving"},"geometry":{"type":"Polygon","coordinates":[[[118802.57,453008.43],[118812.28,453010.85],[118811.07,453015.71],[118801.36,453013.29],[118802.57,453008.43]]]}},
{"type":"Feature","properties":{"kind":"Existing ditch","name":"Veenwetering"},"geometry":{"type":"Polygon","coordinates":[[[118848.31,453056.47],[118862.88,453059.59],[118872.99,453063.0],[118884.36,453064.82],[118897.8,453068.67],[118912.41,453072.51],[118923.76,453075.44],[118934.31,453078.59],[118949.47,453082.21],[118964.19,453085.81],[118974.1,453088.28],[118985.43,453091.21],[118998.48,453094.14],[119011.3,453097.46],[119023.88,453100.84],[119033.95,453102.53],[119050.6,453106.62],[119060.02,453108.92],[119075.74,453112.02],[119087.46,453114.96],[119099.82,453118.25],[119113.64,453121.61],[119119.78,453123.02],[119125.59,453124.32],[119137.97,453128.11],[119152.99,453132.2],[119163.45,453134.22],[119176.62,453138.05],[119189.69,453141.85],[119199.7,453144.86],[119215.03,453148.25],[119222.29,453150.26],[119238.66,453154.17],[119248.88,453157.51],[119266.07,453161.15],[119278.18,453164.4],[119285.5,453166.24],[119303.16,453169.59],[119315.21,453172.77],[119324.56,453175.31],[119339.84,453178.67],[119354.05,453182.16],[119360.69,453184.23],[119375.46,453187.41],[119382.56,453189.44],[119389.85,453191.28],[119401.29,453194.73],[119399.22,453203.03],[119393.23,453201.32],[119386.9,453199.56],[119373.09,453196.63],[119363.0,453194.22],[119349.05,453190.33],[119334.74,453186.5],[119325.97,453184.4],[119309.2,453181.11],[119299.88,453178.4],[119286.31,453175.35],[119274.92,453172.28],[119262.71,453169.44],[119250.66,453167.15],[119233.53,453162.35],[119226.93,453160.68],[119220.43,453158.8],[119213.05,453157.17],[119199.15,453153.72],[119182.35,453149.57],[119175.2,453146.89],[119163.06,453144.41],[119149.0,453139.71],[119134.6,453136.21],[119122.46,453133.44],[119116.67,453131.84],[119111.01,453130.47],[119095.52,453126.15],[119085.59,453123.58],[119073.36,453120.75],[119061.22,453118.03],[119047.21,453114.77],[119037.54,453113.06],[119021.21,453109.35],[119007.68,453106.24],[118997.82,453103.76],[118987.16,453100.85],[118970.52,453097.2],[118956.67,453093.46],[118945.33,453089.94],[118933.2,453087.03],[118920.62,453084.3],[118912.08,453081.36],[118896.53,453077.48],[118881.42,453073.45],[118868.74,453070.67],[118857.16,453068.11],[118846.17,453065.05],[118848.31,453056.47]]]}},
{"type":"Feature","properties":{"kind":"Existing ditch","name":"Sloot 79"},"geometry":{"type":"Polygon","coordinates":[[[118866.08,453066.52],[118861.46,453085.89],[118858.59,453096.97],[118853.48,453117.28],[118851.03,453128.04],[118846.0,453148.69],[118841.0,453166.84],[118839.31,453173.93],[118837.3,453180.81],[118833.93,453192.43],[118829.72,453210.71],[118825.06,453230.12],[118821.37,453244.62],[118817.56,453259.52],[118814.93,453258.86],[118819.17,453239.4],[118822.63,453227.34],[118827.18,453207.23],[118830.89,453192.92],[118834.3,453181.21],[118838.89,453162.01],[118843.2,453147.75],[118847.02,453130.68],[118851.62,453112.51],[118854.79,453100.81],[118859.7,453080.73],[118862.95,453065.74],[118866.08,453066.52]]]}},
{"type":"Feature","properties":{"kind":"Existing ditch","name":"Sloot 80"},"geometry":{"type":"Polygon","coordinates":[[[118866.36,453064.5],[118868.01,453059.23],[118869.48,453053.93],[118870.72,453048.82],[118874.01,453036.81],[118876.66,453029.11],[118878.73,453020.09],[118881.03,453011.82],[118883.37,453002.88],[118885.4,452996.56],[118886.72,452991.51],[118887.75,452986.46],[118889.28,452980.1],[118892.02,452969.7],[118894.36,452961.29],[118896.36,452952.8],[118899.17,452943.26],[118900.54,452935.95],[118903.55,452936.76],[118901.59,452943.94],[118899.28,452952.79],[118897.31,452961.49],[118894.38,452972.29],[118892.29,452980.5],[118890.07,452988.28],[118888.36,452995.28],[118885.95,453006.67],[118883.0,453015.34],[118880.85,453023.83],[118878.5,453033.05],[118876.16,453040.47],[118873.85,453049.97],[118872.11,453056.43],[118869.54,453065.36],[118866.36,453064.5]]]}},
{"type":"Feature","properties":{"kind":"Existing paving"},"geometry":{"type":"Polygon","coordinates":[[[118872.43,453025.85],[118882.14,453028.27],[118880.93,453033.12],[118871.22,453030.7],[118872.43,453025.85]]]}},
{"type":"Feature","properties":{"kind":"Existing ditch","name":"Sloot 81"},"geometry":{"type":"Polygon","coordinates":[[[118908.6,453077.11],[118904.18,453094.68],[118901.37,453107.42],[118896.0,453127.96],[118892.29,453145.11],[118890.98,453150.61],[118889.46,453156.06],[118886.0,453171.73],[118884.39,453179.03],[118882.52,453186.34],[118878.86,453203.53],[118874.58,453220.73],[118870.46,453239.5],[118867.75,453251.65],[118863.37,453270.92],[118859.89,453270.1],[118864.14,453253.95],[118867.13,453239.77],[118870.6,453225.05],[118874.47,453206.59],[118877.98,453191.68],[118883.42,453169.56],[118884.38,453164.28],[118885.63,453158.77],[118890.53,453140.09],[118894.01,453124.22],[118896.23,453115.06],[118898.85,453105.97],[118902.35,453092.09],[118905.95,453076.48],[118908.6,453077.11]]]}},
{"type":"Feature","properties":{"kind":"Existing ditch","name":"Sloot 82"},"geometry":{"type":"Polygon","coordinates":[[[118909.19,453075.22],[118910.35,453070.14],[118911.88,453065.08],[118913.91,453056.16],[118917.28,453043.31],[118919.68,453032.04],[118921.91,453022.77],[118924.86,453010.91],[118927.09,452998.53],[118929.56,452990.05],[118931.77,452980.18],[118934.33,452968.85],[118937.54,452956.54],[118940.39,452945.93],[118943.3,452946.64],[118941.07,452955.67],[118937.14,452970.29],[118934.32,452981.43],[118931.88,452992.23],[118930.31,452998.09],[118927.38,453012.33],[118924.68,453022.43],[118923.44,453030.56],[118919.56,453044.8],[118917.76,453052.36],[118914.2,453066.29],[118912.23,453075.96],[118909.19,453075.22]]]}},
{"type":"Feature","properties":{"kind":"Existing ditch","name":"Sloot 83"},"geometry":{"type":"Polygon","coordinates":[[[118950.98,453087.68],[118947.04,453106.79],[118943.32,453122.38],[118938.36,453143.84],[118936.14,453154.09],[118933.21,453165.62],[118930.53,453177.09],[118928.67,453184.4],[118926.88,453192.04],[118924.78,453200.65],[118922.57,453209.16],[118917.47,453228.6],[118915.39,453237.03],[118913.45,453245.51],[118908.8,453266.42],[118904.92,453281.29],[118902.55,453280.72],[118906.4,453263.48],[118909.19,453249.26],[118912.05,453239.17],[118914.61,453228.71],[118919.34,453207.98],[118923.7,453191.06],[118928.79,453171.61],[118932.52,453156.05],[118936.68,453138.11],[118940.64,453119.76],[118942.88,453110.3],[118945.46,453100.85],[118948.35,453087.05],[118950.98,453087.68]]]}},
{"type":"Feature","properties":{"kind":"Existing ditch","name":"Sloot 84"},"geometry":{"type":"Polygon","coordinates":[[[118951.91,453085.88],[118952.85,453080.53],[118954.1,453075.58],[118957.23,453062.64],[118959.75,453054.02],[118962.04,453041.66],[118964.86,453029.28],[118966.63,453021.61],[118969.11,453011.14],[118971.74,452998.41],[118974.4,452989.49],[118975.52,452984.12],[118976.92,452978.85],[118978.2,452973.95],[118979.4,452968.89],[118982.81,452956.51],[118985.48,452957.14],[118982.0,452969.55],[118980.91,452976.09],[118977.8,452987.26],[118974.56,452999.79],[118971.34,453013.39],[118969.33,453023.71],[118967.47,453031.71],[118965.19,453042.51],[118962.99,453051.72],[118960.18,453064.25],[118957.44,453074.94],[118954.99,453086.61],[118951.91,453085.88]]]}},
{"type":"Feature","properties":{"kind":"Existing paving"},"geometry":{"type":"Polygon","coordinates":[[[118957.82,453047.14],[118967.52,453049.56],[118966.31,453054.41],[118956.61,453051.99],[118957.82,453047.14]]]}},
{"type":"Feature","properties":{"kind":"Existing ditch","name":"Sloot 85"},"geometry":{"type":"Polygon","coordinates":[[[118994.23,453098.48],[118988.45,453120.15],[118986.55,453129.96],[118981.92,453148.73],[118976.71,453171.36],[118974.74,453177.55],[118973.17,453184.03],[118968.0,453205.36],[118964.44,453217.45],[118958.18,453241.11],[118953.49,453259.7],[118949.14,453277.36],[118946.0,453291.54],[118942.48,453290.66],[118947.61,453271.86],[118950.09,453262.2],[118952.27,453252.52],[118953.97,453245.94],[118955.58,453239.2],[118961.41,453216.44],[118965.51,453202.7],[118967.57,453194.08],[118969.89,453185.27],[118973.24,453171.97],[118978.43,453149.92],[118981.39,453136.47],[118985.92,453119.43],[118991.04,453097.68],[118994.23,453098.48]]]}},
{"type":"Feature","properties":{"kind":"Existing ditch","name":"Sloot 86"},"geometry":{"type":"Polygon","coordinates":[[[118994.76,453096.53],[118996.94,453086.17],[118998.84,453078.55],[119002.17,453065.97],[119004.25,453057.0],[119006.45,453048.77],[119009.95,453036.08],[119011.98,453027.04],[119014.94,453017.49],[119018.0,453004.93],[119019.65,452999.83],[119023.17,452988.08],[119025.24,452978.98],[119026.87,452973.48],[119028.42,452967.85],[119031.22,452968.59],[119028.54,452978.51],[119026.39,452986.99],[119023.42,452998.74],[119019.86,453010.16],[119017.68,453017.23],[119015.95,453025.67],[119011.61,453039.46],[119009.99,453046.0],[119007.45,453056.18],[119005.51,453065.3],[119004.39,453070.86],[119002.88,453076.42],[119000.32,453085.15],[118997.59,453097.28],[118994.76,453096.53]]]}},
{"type":"Feature","properties":{"kind":"Existing ditch","name":"Sloot 87"},"geometry":{"type":"Polygon","coordinates":[[[119036.73,453109.08],[119033.09,453125.17],[119029.78,453137.15],[119027.84,453145.14],[119025.78,453153.43],[119023.6,453161.37],[119020.56,453173.6],[119018.65,453180.06],[119016.92,453186.16],[119014.84,453193.4],[119013.03,453200.46],[119010.23,453210.51],[119008.31,453218.29],[119006.66,453225.79],[119003.58,453236.52],[119000.26,453251.09],[118996.54,453265.36],[118993.65,453277.18],[118990.82,453289.6],[118987.24,453301.83],[118984.91,453301.24],[118987.57,453289.82],[118990.26,453277.84],[118991.89,453271.55],[118993.26,453264.94],[118997.7,453248.41],[119000.97,453234.16],[119002.04,453229.08],[119003.47,453223.65],[119005.22,453217.11],[119007.13,453210.53],[119009.8,453199.88],[119014.28,453185.54],[119018.01,453170.01],[119020.07,453162.74],[119024.18,453145.69],[119025.8,453139.94],[119027.54,453134.07],[119028.88,453128.7],[119029.85,453123.36],[119033.96,453108.37],[119036.73,453109.08]]]}},
{"type":"Feature","properties":{"kind":"Existing ditch","name":"Sloot 88"},"geometry":{"type":"Polygon","coordinates":[[[119037.31,453107.17],[119040.38,453093.82],[119042.96,453085.13],[119046.76,453070.78],[119048.69,453062.39],[119051.94,453048.88],[119054.61,453037.03],[119056.93,453025.64],[119059.45,453015.35],[119062.84,453000.25],[119065.34,452990.3],[119068.37,452977.84],[119071.27,452978.53],[119067.88,452989.9],[119064.81,453002.93],[119063.51,453009.65],[119062.21,453016.77],[119060.09,453023.75],[119057.83,453034.61],[119055.06,453046.44],[119052.09,453058.99],[119049.5,453071.11],[119046.74,453082.46],[119043.46,453093.66],[119040.22,453107.86],[119037.31,453107.17]]]}},
{"type":"Feature","properties":{"kind":"Existing paving"},"geometry":{"type":"Polygon","coordinates":[[[119043.21,453068.43],[119052.91,453070.85],[119051.7,453075.7],[119042.0,453073.28],[119043.21,453068.43]]]}},
{"type":"Feature","properties":{"kind":"Existing ditch","name":"Sloot 89"},"geometry":{"type":"Polygon","coordinates":[[[119079.15,453119.65],[119074.84,453138.98],[119072.06,453148.25],[119070.06,453157.02],[119068.3,453165.5],[119062.55,453187.97],[119061.17,453195.02],[119059.53,453201.98],[119055.71,453215.91],[119051.46,453233.36],[119048.13,453244.54],[119044.28,453260.56],[119038.38,453281.92],[119037.09,453287.84],[119035.79,453293.36],[119030.7,453312.66],[119028.42,453312.09],[119032.84,453293.37],[119036.0,453280.14],[119039.41,453265.61],[119045.22,453245.37],[119049.31,453228.87],[119052.89,453216.54],[119057.55,453196.69],[119061.83,453180.53],[119064.49,453167.45],[119066.52,453158.45],[119068.77,453149.17],[119070.49,453141.14],[119072.57,453133.45],[119074.83,453126.37],[119076.72,453119.04],[119079.15,453119.65]]]}},
{"type":"Feature","properties":{"kind":"Existing ditch","name":"Sloot 90"},"geometry":{"type":"Polygon","coordinates":[[[119079.7,453117.69],[119082.86,453106.86],[119084.65,453100.13],[119088.05,453089.02],[119089.97,453081.66],[119092.34,453073.3],[119095.48,453062.22],[119098.26,453051.65],[119099.7,453045.56],[119102.57,453033.97],[119104.72,453026.12],[119106.75,453017.35],[119110.13,453005.72],[119111.64,452999.42],[119114.7,452989.36],[119117.61,452990.14],[119115.08,452999.45],[119113.48,453004.35],[119112.19,453009.31],[119110.37,453017.04],[119108.37,453025.34],[119105.64,453036.45],[119102.58,453047.08],[119100.99,453054.21],[119099.72,453059.12],[119098.36,453064.27],[119095.68,453073.87],[119093.03,453082.99],[119090.56,453090.11],[119088.46,453098.95],[119084.95,453109.51],[119082.87,453118.55],[119079.7,453117.69]]]}},
{"type":"Feature","properties":{"kind":"Existing ditch","name":"Sloot 91"},"geometry":{"type":"Polygon","coordinates":[[[119121.78,453130.28],[119118.16,453145.59],[119114.56,453158.2],[119112.32,453166.98],[119109.03,453179.72],[119104.98,453197.72],[119102.05,453207.92],[119100.87,453213.85],[119099.85,453219.6],[119096.27,453233.87],[119093.61,453245.29],[119090.07,453259.72],[119087.38,453270.84],[119083.92,453285.34],[119080.58,453296.7],[119076.72,453312.38],[119074.11,453323.48],[119071.18,453322.75],[119074.16,453310.08],[119077.13,453299.55],[119081.88,453281.35],[119083.93,453270.87],[119087.61,453257.98],[119090.62,453243.32],[119092.78,453235.73],[119097.11,453216.89],[119098.74,453209.61],[119102.89,453193.08],[119105.74,453182.55],[119109.22,453167.95],[119112.44,453154.43],[119115.31,453145.69],[119119.06,453129.6],[119121.78,453130.28]]]}},
{"type":"Feature","properties":{"kind":"Existing ditch","name":"Sloot 92"},"geometry":{"type":"Polygon","coordinates":[[[119122.84,453128.47],[119125.08,453117.8],[119127.98,453106.54],[119132.05,453091.91],[119133.89,453083.04],[119135.58,453076.66],[119137.39,453070.08],[119140.42,453057.49],[119142.98,453048.19],[119146.12,453033.71],[119149.53,453020.83],[119151.27,453015.29],[119153.11,453009.64],[119154.5,453004.46],[119155.85,452999.63],[119158.48,453000.3],[119154.91,453013.11],[119153.64,453018.7],[119152.38,453024.05],[119148.64,453036.26],[119146.31,453046.04],[119142.97,453059.41],[119140.21,453071.47],[119137.15,453084.2],[119134.17,453095.31],[119131.27,453105.75],[119128.77,453117.18],[119125.68,453129.2],[119122.84,453128.47]]]}},
{"type":"Feature","properties":{"kind":"Existing paving"},"geometry":{"type":"Polygon","coordinates":[[[119128.59,453089.72],[119138.29,453092.14],[119137.08,453096.99],[119127.38,453094.57],[119128.59,453089.72]]]}},
{"type":"Feature","properties":{"kind":"Existing ditch","name":"Sloot 93"},"geometry":{"type":"Polygon","coordinates":[[[119164.78,453140.99],[119160.62,453157.28],[119157.51,453171.32],[119154.06,453186.67],[119150.58,453201.72],[119147.13,453215.23],[119143.44,453231.86],[119139.19,453247.08],[119136.48,453258.45],[119133.74,453268.32],[119132.53,453273.46],[119131.4,453278.5],[119127.97,453292.85],[119125.36,453303.01],[119121.54,453317.97],[119117.95,453334.4],[119114.74,453333.63],[119118.51,453318.11],[119121.51,453304.46],[119126.32,453286.4],[119130.38,453270.65],[119131.78,453263.98],[119133.47,453256.92],[119136.5,453245.37],[119140.64,453231.13],[119144.55,453213.47],[119148.18,453197.68],[119151.51,453185.01],[119154.61,453170.73],[119156.52,453161.42],[119158.81,453152.01],[119161.95,453140.3],[119164.78,453140.99]]]}},
{"type":"Feature","properties":{"kind":"Existing ditch","name":"Sloot 94"},"geometry":{"type":"Polygon","coordinates":[[[119165.36,453139.06],[119167.69,453129.46],[119170.1,453120.61],[119172.2,453112.68],[119173.9,453106.3],[119176.5,453096.11],[119178.58,453087.53],[119180.25,453080.9],[119182.57,453071.7],[119184.93,453062.8],[119186.79,453054.17],[119188.09,453048.79],[119189.73,453043.79],[119191.44,453037.92],[119192.6,453032.7],[119193.86,453027.48],[119196.39,453019.55],[119199.28,453010.45],[119201.96,453011.15],[119199.76,453019.69],[119196.63,453028.81],[119194.44,453037.92],[119192.76,453043.76],[119189.95,453053.73],[119187.51,453063.58],[119186.08,453069.27],[119183.66,453079.13],[119181.81,453088.3],[119179.29,453098.78],[119177.33,453104.9],[119175.4,453114.14],[119172.8,453123.4],[119170.38,453132.45],[119168.47,453139.88],[119165.36,453139.06]]]}},
{"type":"Feature","properties":{"kind":"Existing ditch","name":"Sloot 95"},"geometry":{"type":"Polygon","coordinates":[[[119207.71,453151.7],[119203.07,453169.9],[119199.47,453182.96],[119194.83,453203.11],[119191.81,453212.83],[119187.06,453232.87],[119182.1,453250.28],[119178.78,453263.36],[119174.87,453279.26],[119171.38,453294.76],[119167.79,453309.06],[119162.15,453332.4],[119159.27,453344.72],[119156.35,453343.99],[119159.86,453331.68],[119164.04,453313.24],[119169.03,453291.82],[119171.79,453279.23],[119176.48,453259.65],[119180.17,453245.82],[119183.4,453235.01],[119185.4,453226.33],[119187.57,453217.39],[119189.99,453208.39],[119192.14,453199.49],[119194.2,453190.45],[119196.66,453181.8],[119199.92,453170.54],[119204.74,453150.96],[119207.71,453151.7]]]}},
{"type":"Feature","properties":{"kind":"Existing ditch","name":"Sloot 96"},"geometry":{"type":"Polygon","coordinates":[[[119207.93,453149.69],[119210.93,453136.97],[119213.82,453125.83],[119216.34,453116.23],[119219.63,453101.91],[119222.26,453091.81],[119225.5,453079.26],[119227.27,453072.33],[119229.02,453065.55],[119231.57,453054.2],[119235.13,453041.98],[119236.76,453034.85],[119238.43,453027.87],[119240.46,453020.73],[119243.88,453021.6],[119241.15,453030.71],[119237.97,453042.36],[119234.65,453054.94],[119230.74,453068.75],[119228.12,453079.98],[119225.14,453092.09],[119223.53,453098.39],[119221.89,453104.77],[119220.29,453110.87],[119218.74,453116.61],[119217.48,453122.5],[119216.27,453128.29],[119214.31,453136.24],[119211.15,453150.51],[119207.93,453149.69]]]}},
{"type":"Feature","properties":{"kind":"Existing paving"},"geometry":{"type":"Polygon","coordinates":[[[119213.98,453111.01],[119223.68,453113.43],[119222.47,453118.28],[119212.77,453115.86],[119213.98,453111.01]]]}},
{"type":"Feature","properties":{"kind":"Existing ditch","name":"Sloot 97"},"geometry":{"type":"Polygon","coordinates":[[[119250.34,453162.33],[119246.62,453177.03],[119244.74,453183.68],[119242.71,453190.63],[119240.06,453201.36],[119238.62,453206.72],[119237.26,453212.03],[119235.48,453220.22],[119233.36,453228.42],[119229.19,453244.87],[119226.77,453252.88],[119224.61,453261.06],[119222.26,453271.61],[119217.35,453293.22],[119213.72,453308.29],[119209.71,453325.3],[119206.5,453338.73],[119202.28,453355.44],[119199.35,453354.71],[119203.36,453339.14],[119208.12,453319.55],[119209.46,453313.41],[119211.03,453307.11],[119214.57,453290.67],[119218.19,453276.05],[119223.56,453254.94],[119226.7,453240.56],[119230.55,453226.23],[119232.72,453218.91],[119234.51,453211.87],[119238.89,453193.53],[119244.06,453174.64],[119247.57,453161.64],[119250.34,453162.33]]]}},
{"type":"Feature","properties":{"kind":"Existing ditch","name":"Sloot 98"},"geometry":{"type":"Polygon","coordinates":[[[119250.3,453160.27],[119252.67,453152.2],[119254.42,453144.21],[119257.01,453135.5],[119260.16,453124.38],[119262.11,453116.61],[119263.76,453110.01],[119265.6,453101.87],[119267.69,453091.68],[119269.74,453084.84],[119271.28,453078.67],[119272.61,453072.66],[119273.92,453065.23],[119275.84,453055.93],[119277.83,453048.01],[119279.76,453041.13],[119282.36,453031.19],[119284.85,453031.8],[119282.98,453041.24],[119280.94,453049.37],[119278.4,453058.84],[119276.85,453067.49],[119274.68,453074.42],[119273.02,453082.91],[119270.6,453094.21],[119269.49,453098.85],[119267.38,453108.01],[119264.5,453118.24],[119261.96,453127.79],[119259.7,453135.98],[119258.67,453142.35],[119255.75,453152.05],[119253.7,453161.1],[119250.3,453160.27]]]}},
{"type":"Feature","properties":{"kind":"Existing ditch","name":"Sloot 99"},"geometry":{"type":"Polygon","coordinates":[[[119292.55,453172.85],[119288.11,453190.39],[119284.32,453205.34],[119278.82,453229.84],[119275.5,453242.68],[119271.99,453258.27],[119266.45,453281.72],[119263.35,453294.26],[119259.4,453312.48],[119254.74,453328.21],[119248.47,453352.79],[119246.82,453359.25],[119244.98,453366.08],[119242.19,453365.4],[119244.77,453354.82],[119247.41,453344.59],[119251.96,453328.99],[119255.05,453315.71],[119259.45,453299.6],[119264.93,453274.8],[119268.43,453260.88],[119269.57,453255.73],[119270.49,453250.87],[119272.91,453240.62],[119275.77,453228.45],[119281.18,453207.65],[119285.66,453189.3],[119290.15,453172.26],[119292.55,453172.85]]]}},
{"type":"Feature","properties":{"kind":"Existing ditch","name":"Sloot 100"},"geometry":{"type":"Polygon","coordinates":[[[119293.11,453170.93],[119295.85,453161.65],[119297.53,453154.06],[119300.56,453143.9],[119302.0,453137.55],[119304.98,453126.88],[119305.94,453121.07],[119308.96,453110.79],[119310.81,453103.42],[119312.63,453095.63],[119314.5,453086.63],[119316.36,453077.14],[119319.56,453065.68],[119320.58,453060.02],[119323.34,453050.02],[119325.87,453042.03],[119328.31,453042.64],[119325.84,453052.59],[119324.24,453057.68],[119321.9,453067.63],[119319.65,453078.41],[119317.81,453086.37],[119315.66,453095.43],[119313.8,453101.83],[119311.66,453111.2],[119309.05,453121.61],[119307.97,453127.19],[119305.32,453138.13],[119302.71,453146.7],[119300.34,453155.56],[119298.1,453165.31],[119296.12,453171.69],[119293.11,453170.93]]]}},
{"type":"Feature","properties":{"kind":"Existing paving"},"geometry":{"type":"Polygon","coordinates":[[[119299.36,453132.3],[119309.07,453134.72],[119307.86,453139.57],[119298.15,453137.15],[119299.36,453132.3]]]}},
{"type":"Feature","properties":{"kind":"Existing ditch","name":"Sloot 101"},"geometry":{"type":"Polygon","coordinates":[[[119335.75,453183.64],[119333.08,453193.99],[119328.99,453209.14],[119326.16,453222.06],[119323.15,453233.95],[119320.15,453245.59],[119316.65,453258.25],[119313.25,453271.39],[119309.97,453284.31],[119307.85,453291.77],[119305.69,453299.56],[119303.13,453309.42],[119297.87,453327.47],[119295.46,453338.17],[119291.45,453352.91],[119289.18,453360.72],[119285.18,453376.12],[119282.66,453375.47],[119283.93,453370.02],[119285.08,453364.41],[119289.18,453349.11],[119293.12,453335.38],[119295.62,453324.25],[119298.38,453313.98],[119302.88,453297.81],[119307.15,453283.32],[119308.62,453277.37],[119310.42,453271.78],[119311.52,453266.74],[119312.8,453261.94],[119315.81,453249.41],[119319.36,453234.92],[119322.7,453223.64],[119324.11,453216.7],[119325.45,453209.94],[119329.73,453194.02],[119332.37,453182.77],[119335.75,453183.64]]]}},
{"type":"Feature","properties":{"kind":"Existing ditch","name":"Sloot 102"},"geometry":{"type":"Polygon","coordinates":[[[119335.92,453181.63],[119338.03,453173.44],[119340.03,453162.42],[119342.84,453149.72],[119344.09,453144.98],[119345.34,453139.91],[119347.06,453132.89],[119348.74,453123.76],[119352.28,453110.27],[119354.28,453102.33],[119356.08,453093.86],[119359.74,453080.51],[119360.86,453074.45],[119364.12,453061.97],[119365.11,453056.9],[119366.4,453052.15],[119369.21,453052.81],[119366.45,453064.48],[119364.62,453071.29],[119362.37,453080.47],[119360.04,453091.79],[119358.61,453098.04],[119357.05,453104.66],[119354.9,453112.23],[119352.61,453120.05],[119350.2,453130.85],[119347.64,453142.05],[119345.58,453151.35],[119343.43,453162.3],[119341.27,453172.58],[119338.83,453182.31],[119335.92,453181.63]]]}},
{"type":"Feature","properties":{"kind":"Existing ditch","name":"Sloot 103"},"geometry":{"type":"Polygon","coordinates":[[[119378.56,453194.31],[119377.05,453200.08],[119375.46,453206.22],[119371.06,453224.84],[119368.01,453236.53],[119364.59,453248.18],[119360.32,453264.51],[119356.86,453276.63],[119354.24,453287.33],[119352.35,453294.23],[119350.59,453301.51],[119346.07,453319.13],[119342.11,453334.87],[119339.34,453345.57],[119336.42,453359.08],[119332.55,453373.58],[119329.67,453387.21],[119326.76,453386.47],[119329.91,453373.83],[119333.18,453358.84],[119336.03,453348.39],[119339.9,453331.37],[119343.08,453317.58],[119347.25,453301.72],[119349.74,453292.7],[119354.28,453275.39],[119358.06,453262.8],[119360.78,453250.01],[119364.78,453235.54],[119368.93,453220.73],[119371.68,453207.66],[119375.09,453193.43],[119378.56,453194.31]]]}},
{"type":"Feature","properties":{"kind":"Existing ditch","name":"Sloot 104"},"geometry":{"type":"Polygon","coordinates":[[[119378.41,453192.21],[119380.97,453184.03],[119383.36,453174.84],[119385.67,453164.79],[119388.0,453155.6],[119389.57,453150.02],[119390.78,453144.48],[119391.76,453138.38],[119393.61,453129.37],[119395.01,453123.54],[119396.28,453117.87],[119398.88,453107.2],[119401.3,453097.73],[119403.16,453090.47],[119404.7,453083.22],[119406.43,453076.79],[119407.96,453070.06],[119409.8,453062.97],[119412.92,453063.72],[119411.61,453069.55],[119410.24,453075.17],[119408.76,453079.83],[119406.71,453089.18],[119405.08,453094.21],[119403.7,453099.0],[119401.05,453110.67],[119399.61,453117.47],[119397.01,453129.01],[119395.75,453136.6],[119393.38,453145.42],[119390.78,453157.64],[119388.09,453166.28],[119386.71,453173.75],[119384.14,453183.53],[119381.64,453193.0],[119378.41,453192.21]]]}},
{"type":"Feature","properties":{"kind":"Existing paving"},"geometry":{"type":"Polygon","coordinates":[[[119384.75,453153.59],[119394.45,453156.01],[119393.24,453160.86],[119383.54,453158.44],[119384.75,453153.59]]]}},
{"type":"Feature","properties":{"kind":"Existing culvert"},"geometry":{"type":"LineString","coordinates":[[118397.44,452471.47],[118394.78,452482.15]]}},
{"type":"Feature","properties":{"kind":"Existing culvert"},"geometry":{"type":"LineString","coordinates":[[118482.83,452492.76],[118480.17,452503.44]]}},
{"type":"Feature","properties":{"kind":"Existing culvert"},"geometry":{"type":"LineString","coordinates":[[118568.21,452514.05],[118565.55,452524.73]]}},
{"type":"Feature","properties":{"kind":"Existing culvert"},"geometry":{"type":"LineString","coordinates":[[118653.6,452535.34],[118650.94,452546.01]]}},
{"type":"Feature","properties":{"kind":"Existing culvert"},"geometry":{"type":"LineString","coordinates":[[118738.98,452556.63],[118736.32,452567.3]]}},
{"type":"Feature","properties":{"kind":"Existing culvert"},"geometry":{"type":"LineString","coordinates":[[119150.39,452659.21],[119147.73,452669.88]]}},
{"type":"Feature","properties":{"kind":"Existing culvert"},"geometry":{"type":"LineString","coordinates":[[119235.78,452680.49],[119233.11,452691.17]]}},
{"type":"Feature","properties":{"kind":"Existing culvert"},"geometry":{"type":"LineString","coordinates":[[119321.16,452701.78],[119318.5,452712.46]]}},
{"type":"Feature","properties":{"kind":"Existing culvert"},"geometry":{"type":"LineString","coordinates":[[119406.55,452723.07],[119403.89,452733.75]]}},
{"type":"Feature","properties":{"kind":"Existing culvert"},"geometry":{"type":"LineString","coordinates":[[119491.93,452744.36],[119489.27,452755.04]]}},
{"type":"Feature","properties":{"kind":"Existing culvert"},"geometry":{"type":"LineString","coordinates":[[118295.83,452879.0],[118293.17,452889.67]]}},
{"type":"Feature","properties":{"kind":"Existing culvert"},"geometry":{"type":"LineString","coordinates":[[118381.22,452900.29],[118378.56,452910.96]]}},
{"type":"Feature","properties":{"kind":"Existing culvert"},"geometry":{"type":"LineString","coordinates":[[118466.61,452921.58],[118463.94,452932.25]]}},
{"type":"Feature","properties":{"kind":"Existing culvert"},"geometry":{"type":"LineString","coordinates":[[118551.99,452942.87],[118549.33,452953.54]]}},
{"type":"Feature","properties":{"kind":"Existing culvert"},"geometry":{"type":"LineString","coordinates":[[118637.38,452964.16],[118634.72,452974.83]]}},
{"type":"Feature","properties":{"kind":"Existing culvert"},"geometry":{"type":"LineString","coordinates":[[118722.76,452985.44],[118720.1,452996.12]]}},
{"type":"Feature","properties":{"kind":"Existing culvert"},"geometry":{"type":"LineString","coordinates":[[118808.15,453006.73],[118805.49,453017.41]]}},
{"type":"Feature","properties":{"kind":"Existing culvert"},"geometry":{"type":"LineString","coordinates":[[118878.01,453024.15],[118875.35,453034.82]]}},
{"type":"Feature","properties":{"kind":"Existing culvert"},"geometry":{"type":"LineString","coordinates":[[118963.4,453045.44],[118960.74,453056.11]]}},
{"type":"Feature","properties":{"kind":"Existing culvert"},"geometry":{"type":"LineString","coordinates":[[119048.78,453066.73],[119046.12,453077.4]]}},
{"type":"Feature","properties":{"kind":"Existing culvert"},"geometry":{"type":"LineString","coordinates":[[119134.17,453088.02],[119131.51,453098.69]]}},
{"type":"Feature","properties":{"kind":"Existing culvert"},"geometry":{"type":"LineString","coordinates":[[119219.55,453109.31],[119216.89,453119.98]]}},
{"type":"Feature","properties":{"kind":"Existing culvert"},"geometry":{"type":"LineString","coordinates":[[119304.94,453130.6],[119302.28,453141.27]]}},
{"type":"Feature","properties":{"kind":"Existing culvert"},"geometry":{"type":"LineString","coordinates":[[119390.33,453151.89],[119387.67,453162.56]]}},
{"type":"Feature","properties":{"kind":"Existing pond","name":"Eendenkooi"},"geometry":{"type":"Polygon","coordinates":[[[118461.69,453078.03],[118459.66,453083.62],[118457.37,453088.46],[118455.0,453092.5],[118452.71,453095.89],[118450.52,453098.91],[118448.36,453101.84],[118446.14,453104.8],[118443.79,453107.65],[118441.32,453110.05],[118438.83,453111.51],[118436.53,453111.61],[118434.63,453110.1],[118433.32,453107.02],[118432.68,453102.67],[118432.66,453097.53],[118433.12,453092.12],[118433.87,453086.79],[118434.72,453081.7],[118435.58,453076.75],[118436.46,453071.74],[118437.47,453066.47],[118438.75,453060.89],[118440.43,453055.18],[118442.54,453049.73],[118444.99,453045.06],[118447.62,453041.63],[118450.21,453039.7],[118452.56,453039.26],[118454.58,453040.06],[118456.25,453041.65],[118457.68,453043.59],[118458.99,453045.6],[118460.29,453047.63],[118461.6,453049.84],[118462.82,453052.58],[118463.77,453056.15],[118464.26,453060.68],[118464.09,453066.09],[118463.22,453072.04],[118461.69,453078.03]],[[118451.78,453075.57],[118450.25,453079.44],[118448.69,453083.15],[118446.75,453086.49],[118444.85,453087.38],[118443.83,453085.09],[118443.66,453081.5],[118443.68,453077.92],[118444.02,453073.63],[118445.31,453068.75],[118447.3,453065.31],[118449.15,453064.23],[118450.65,453064.09],[118452.17,453064.31],[118453.25,453066.4],[118453.08,453070.8],[118451.78,453075.57]]]}},
{"type":"Feature","properties":{"kind":"Existing pond","name":"Wiel"},"geometry":{"type":"Polygon","coordinates":[[[119370.05,452634.61],[119369.36,452639.23],[119368.11,452644.05],[119366.13,452648.6],[119363.52,452652.22],[119360.57,452654.4],[119357.67,452655.03],[119355.09,452654.42],[119352.87,452653.14],[119350.88,452651.68],[119348.93,452650.19],[119346.94,452648.46],[119345.06,452646.06],[119343.63,452642.65],[119343.02,452638.25],[119343.43,452633.27],[119344.82,452628.32],[119346.88,452623.97],[119349.24,452620.41],[119351.61,452617.49],[119353.89,452614.84],[119356.21,452612.18],[119358.75,452609.59],[119361.56,452607.52],[119364.48,452606.57],[119367.19,452607.23],[119369.31,452609.57],[119370.61,452613.23],[119371.11,452617.57],[119371.06,452622.01],[119370.77,452626.24],[119370.44,452630.35],[119370.05,452634.61]]]}},
{"type":"Feature","properties":{"kind":"Existing paving"},"geometry":{"type":"Polygon","coordinates":[[[118343.45,452669.29],[118382.26,452678.97],[118371.87,452723.78],[118353.79,452718.77],[118351.25,452724.82],[118345.42,452723.37],[118346.88,452717.55],[118333.19,452713.11],[118343.45,452669.29]]]}},
{"type":"Feature","properties":{"kind":"Existing building","name":"Middenweg 1"},"geometry":{"type":"Polygon","coordinates":[[[118345.39,452673.9],[118357.04,452676.8],[118355.34,452683.59],[118361.17,452685.04],[118358.99,452693.78],[118341.52,452689.42],[118345.39,452673.9]]]}},
{"type":"Feature","properties":{"kind":"Existing building"},"geometry":{"type":"Polygon","coordinates":[[[118340.56,452697.42],[118357.23,452701.58],[118354.33,452713.23],[118337.65,452709.07],[118340.56,452697.42]]]}},
{"type":"Feature","properties":{"kind":"Existing building"},"geometry":{"type":"Polygon","coordinates":[[[118370.38,452681.16],[118378.14,452683.09],[118374.92,452696.03],[118367.15,452694.09],[118370.38,452681.16]]]}},
{"type":"Feature","properties":{"kind":"Existing paving"},"geometry":{"type":"Polygon","coordinates":[[[118326.97,452735.26],[118341.53,452738.89],[118343.7,452730.16],[118349.53,452731.61],[118347.35,452740.34],[118365.9,452744.46],[118354.88,452787.57],[118316.24,452778.97],[118326.97,452735.26]]]}},
{"type":"Feature","properties":{"kind":"Existing building","name":"Middenweg 2"},"geometry":{"type":"Polygon","coordinates":[[[118328.92,452739.87],[118340.56,452742.77],[118338.87,452749.56],[118344.69,452751.02],[118342.51,452759.75],[118325.05,452755.39],[118328.92,452739.87]]]}},
{"type":"Feature","properties":{"kind":"Existing building"},"geometry":{"type":"Polygon","coordinates":[[[118324.08,452763.4],[118342.87,452768.08],[118339.97,452779.73],[118321.18,452775.04],[118324.08,452763.4]]]}},
{"type":"Feature","properties":{"kind":"Existing building"},"geometry":{"type":"Polygon","coordinates":[[[118353.9,452747.13],[118361.66,452749.06],[118357.87,452764.27],[118350.11,452762.33],[118353.9,452747.13]]]}},
{"type":"Feature","properties":{"kind":"Existing paving"},"geometry":{"type":"Polygon","coordinates":[[[118400.75,452683.58],[118439.56,452693.25],[118427.65,452737.69],[118410.77,452734.35],[118408.55,452739.11],[118402.73,452737.66],[118404.18,452731.84],[118389.03,452727.03],[118400.75,452683.58]]]}},
{"type":"Feature","properties":{"kind":"Existing building","name":"Middenweg 3"},"geometry":{"type":"Polygon","coordinates":[[[118402.7,452688.18],[118414.34,452691.09],[118412.65,452697.88],[118418.47,452699.33],[118416.29,452708.06],[118398.82,452703.71],[118402.7,452688.18]]]}},
{"type":"Feature","properties":{"kind":"Existing building"},"geometry":{"type":"Polygon","coordinates":[[[118397.86,452711.71],[118421.11,452717.51],[118418.21,452729.15],[118394.96,452723.36],[118397.86,452711.71]]]}},
{"type":"Feature","properties":{"kind":"Existing building"},"geometry":{"type":"Polygon","coordinates":[[[118427.68,452695.44],[118435.44,452697.38],[118432.35,452709.79],[118424.59,452707.85],[118427.68,452695.44]]]}},
{"type":"Feature","properties":{"kind":"Existing paving"},"geometry":{"type":"Polygon","coordinates":[[[118379.36,452748.32],[118393.92,452751.95],[118396.09,452743.22],[118401.92,452744.67],[118399.74,452753.41],[118418.38,452757.18],[118408.5,452800.94],[118369.06,452792.13],[118379.36,452748.32]]]}},
{"type":"Feature","properties":{"kind":"Existing building","name":"Middenweg 4"},"geometry":{"type":"Polygon","coordinates":[[[118381.31,452752.93],[118392.95,452755.83],[118391.26,452762.63],[118397.08,452764.08],[118394.9,452772.81],[118377.44,452768.46],[118381.31,452752.93]]]}},
{"type":"Feature","properties":{"kind":"Existing building"},"geometry":{"type":"Polygon","coordinates":[[[118376.47,452776.46],[118397.42,452781.68],[118394.51,452793.33],[118373.57,452788.1],[118376.47,452776.46]]]}},
{"type":"Feature","properties":{"kind":"Existing building"},"geometry":{"type":"Polygon","coordinates":[[[118406.29,452760.19],[118414.05,452762.13],[118410.1,452778.0],[118402.34,452776.06],[118406.29,452760.19]]]}},
{"type":"Feature","properties":{"kind":"Existing paving"},"geometry":{"type":"Polygon","coordinates":[[[118463.99,452699.34],[118502.8,452709.02],[118492.5,452753.86],[118474.19,452749.36],[118471.79,452754.88],[118465.96,452753.43],[118467.42,452747.6],[118452.67,452742.9],[118463.99,452699.34]]]}},
{"type":"Feature","properties":{"kind":"Existing building","name":"Middenweg 5"},"geometry":{"type":"Polygon","coordinates":[[[118465.93,452703.95],[118477.58,452706.85],[118475.88,452713.64],[118481.7,452715.1],[118479.53,452723.83],[118462.06,452719.47],[118465.93,452703.95]]]}},
{"type":"Feature","properties":{"kind":"Existing building"},"geometry":{"type":"Polygon","coordinates":[[[118461.1,452727.48],[118482.62,452732.85],[118479.72,452744.49],[118458.19,452739.12],[118461.1,452727.48]]]}},
{"type":"Feature","properties":{"kind":"Existing building"},"geometry":{"type":"Polygon","coordinates":[[[118490.92,452711.21],[118498.68,452713.15],[118494.36,452730.47],[118486.6,452728.53],[118490.92,452711.21]]]}},
{"type":"Feature","properties":{"kind":"Existing paving"},"geometry":{"type":"Polygon","coordinates":[[[118445.21,452764.74],[118459.77,452768.37],[118461.95,452759.64],[118467.77,452761.09],[118465.59,452769.82],[118483.94,452774.75],[118474.05,452817.28],[118434.15,452808.36],[118445.21,452764.74]]]}},
{"type":"Feature","properties":{"kind":"Existing building","name":"Middenweg 6"},"geometry":{"type":"Polygon","coordinates":[[[118447.16,452769.35],[118458.8,452772.25],[118457.11,452779.05],[118462.93,452780.5],[118460.75,452789.23],[118443.29,452784.87],[118447.16,452769.35]]]}},
{"type":"Feature","properties":{"kind":"Existing building"},"geometry":{"type":"Polygon","coordinates":[[[118442.32,452792.88],[118464.24,452798.34],[118461.34,452809.99],[118439.42,452804.52],[118442.32,452792.88]]]}},
{"type":"Feature","properties":{"kind":"Existing building"},"geometry":{"type":"Polygon","coordinates":[[[118472.14,452776.61],[118479.91,452778.55],[118475.84,452794.84],[118468.08,452792.9],[118472.14,452776.61]]]}},
{"type":"Feature","properties":{"kind":"Existing paving"},"geometry":{"type":"Polygon","coordinates":[[[118516.67,452712.48],[118555.48,452722.15],[118545.05,452766.96],[118527.12,452761.51],[118524.47,452768.01],[118518.64,452766.56],[118520.1,452760.74],[118505.86,452756.16],[118516.67,452712.48]]]}},
{"type":"Feature","properties":{"kind":"Existing building","name":"Middenweg 7"},"geometry":{"type":"Polygon","coordinates":[[[118518.61,452717.08],[118530.26,452719.99],[118528.56,452726.78],[118534.38,452728.23],[118532.21,452736.96],[118514.74,452732.61],[118518.61,452717.08]]]}},
{"type":"Feature","properties":{"kind":"Existing building"},"geometry":{"type":"Polygon","coordinates":[[[118513.78,452740.61],[118535.85,452746.12],[118532.95,452757.76],[118510.87,452752.26],[118513.78,452740.61]]]}},
{"type":"Feature","properties":{"kind":"Existing building"},"geometry":{"type":"Polygon","coordinates":[[[118543.6,452724.34],[118551.36,452726.28],[118548.66,452737.12],[118540.9,452735.18],[118543.6,452724.34]]]}},
{"type":"Feature","properties":{"kind":"Existing paving"},"geometry":{"type":"Polygon","coordinates":[[[118507.23,452780.21],[118521.79,452783.83],[118523.96,452775.1],[118529.79,452776.55],[118527.61,452785.29],[118546.07,452789.77],[118534.79,452832.42],[118496.17,452823.83],[118507.23,452780.21]]]}},
{"type":"Feature","properties":{"kind":"Existing building","name":"Middenweg 8"},"geometry":{"type":"Polygon","coordinates":[[[118509.18,452784.81],[118520.82,452787.72],[118519.13,452794.51],[118524.95,452795.96],[118522.77,452804.69],[118505.31,452800.34],[118509.18,452784.81]]]}},
{"type":"Feature","properties":{"kind":"Existing building"},"geometry":{"type":"Polygon","coordinates":[[[118504.34,452808.34],[118526.57,452813.89],[118523.67,452825.53],[118501.44,452819.99],[118504.34,452808.34]]]}},
{"type":"Feature","properties":{"kind":"Existing building"},"geometry":{"type":"Polygon","coordinates":[[[118534.16,452792.07],[118541.92,452794.01],[118538.67,452807.04],[118530.91,452805.11],[118534.16,452792.07]]]}},
{"type":"Feature","properties":{"kind":"Existing paving"},"geometry":{"type":"Polygon","coordinates":[[[118574.92,452727.0],[118613.74,452736.68],[118601.82,452781.12],[118585.04,452777.37],[118582.72,452782.54],[118576.9,452781.09],[118578.35,452775.26],[118563.32,452770.49],[118574.92,452727.0]]]}},
{"type":"Feature","properties":{"kind":"Existing building","name":"Middenweg 9"},"geometry":{"type":"Polygon","coordinates":[[[118576.14,452730.4],[118599.43,452736.2],[118594.1,452757.55],[118570.82,452751.74],[118576.14,452730.4]],[[118581.24,452738.88],[118590.94,452741.3],[118589.01,452749.06],[118579.3,452746.64],[118581.24,452738.88]]]}},
{"type":"Feature","properties":{"kind":"Existing building"},"geometry":{"type":"Polygon","coordinates":[[[118572.03,452755.14],[118591.01,452759.87],[118588.1,452771.51],[118569.13,452766.78],[118572.03,452755.14]]]}},
{"type":"Feature","properties":{"kind":"Existing building"},"geometry":{"type":"Polygon","coordinates":[[[118601.85,452738.87],[118609.62,452740.8],[118605.63,452756.78],[118597.87,452754.84],[118601.85,452738.87]]]}},
{"type":"Feature","properties":{"kind":"Existing paving"},"geometry":{"type":"Polygon","coordinates":[[[118566.81,452795.06],[118581.36,452798.69],[118583.54,452789.96],[118589.36,452791.41],[118587.18,452800.14],[118605.43,452805.48],[118594.34,452847.27],[118554.96,452838.48],[118566.81,452795.06]]]}},
{"type":"Feature","properties":{"kind":"Existing building","name":"Middenweg 10"},"geometry":{"type":"Polygon","coordinates":[[[118568.75,452799.67],[118580.39,452802.57],[118578.7,452809.36],[118584.52,452810.81],[118582.34,452819.55],[118564.88,452815.19],[118568.75,452799.67]]]}},
{"type":"Feature","properties":{"kind":"Existing building"},"geometry":{"type":"Polygon","coordinates":[[[118563.91,452823.2],[118587.73,452829.13],[118584.82,452840.78],[118561.01,452834.84],[118563.91,452823.2]]]}},
{"type":"Feature","properties":{"kind":"Existing building"},"geometry":{"type":"Polygon","coordinates":[[[118593.73,452806.93],[118601.5,452808.86],[118597.92,452823.21],[118590.16,452821.28],[118593.73,452806.93]]]}},
{"type":"Feature","properties":{"kind":"Existing paving"},"geometry":{"type":"Polygon","coordinates":[[[118638.59,452742.88],[118677.4,452752.55],[118665.34,452796.95],[118648.84,452792.7],[118646.39,452798.41],[118640.57,452796.96],[118642.02,452791.14],[118627.19,452786.41],[118638.59,452742.88]]]}},
{"type":"Feature","properties":{"kind":"Existing building","name":"Middenweg 11"},"geometry":{"type":"Polygon","coordinates":[[[118640.53,452747.48],[118652.18,452750.39],[118650.48,452757.18],[118656.31,452758.63],[118654.13,452767.36],[118636.66,452763.01],[118640.53,452747.48]]]}},
{"type":"Feature","properties":{"kind":"Existing building"},"geometry":{"type":"Polygon","coordinates":[[[118635.7,452771.01],[118657.9,452776.55],[118655.0,452788.19],[118632.8,452782.66],[118635.7,452771.01]]]}},
{"type":"Feature","properties":{"kind":"Existing building"},"geometry":{"type":"Polygon","coordinates":[[[118665.52,452754.74],[118673.28,452756.68],[118668.97,452773.99],[118661.2,452772.06],[118665.52,452754.74]]]}},
{"type":"Feature","properties":{"kind":"Existing paving"},"geometry":{"type":"Polygon","coordinates":[[[118620.63,452808.48],[118635.19,452812.11],[118637.37,452803.38],[118643.19,452804.83],[118641.01,452813.56],[118659.65,452817.33],[118649.18,452860.94],[118608.99,452851.95],[118620.63,452808.48]]]}},
{"type":"Feature","properties":{"kind":"Existing building","name":"Middenweg 12"},"geometry":{"type":"Polygon","coordinates":[[[118622.58,452813.09],[118634.22,452815.99],[118632.53,452822.78],[118638.35,452824.23],[118636.17,452832.97],[118618.71,452828.61],[118622.58,452813.09]]]}},
{"type":"Feature","properties":{"kind":"Existing building"},"geometry":{"type":"Polygon","coordinates":[[[118617.74,452836.62],[118636.4,452841.27],[118633.5,452852.91],[118614.84,452848.26],[118617.74,452836.62]]]}},
{"type":"Feature","properties":{"kind":"Existing building"},"geometry":{"type":"Polygon","coordinates":[[[118647.56,452820.35],[118655.33,452822.28],[118652.06,452835.4],[118644.29,452833.46],[118647.56,452820.35]]]}},
{"type":"Feature","properties":{"kind":"Existing paving"},"geometry":{"type":"Polygon","coordinates":[[[118704.78,452759.38],[118743.59,452769.06],[118732.12,452813.6],[118715.09,452808.98],[118712.58,452814.91],[118706.75,452813.46],[118708.21,452807.64],[118693.85,452803.03],[118704.78,452759.38]]]}},
{"type":"Feature","properties":{"kind":"Existing building","name":"Middenweg 13"},"geometry":{"type":"Polygon","coordinates":[[[118706.72,452763.99],[118718.37,452766.89],[118716.67,452773.68],[118722.5,452775.13],[118720.32,452783.86],[118702.85,452779.51],[118706.72,452763.99]]]}},
{"type":"Feature","properties":{"kind":"Existing building"},"geometry":{"type":"Polygon","coordinates":[[[118701.89,452787.51],[118719.96,452792.02],[118717.05,452803.66],[118698.98,452799.16],[118701.89,452787.51]]]}},
{"type":"Feature","properties":{"kind":"Existing building"},"geometry":{"type":"Polygon","coordinates":[[[118731.71,452771.25],[118739.47,452773.18],[118736.27,452786.01],[118728.51,452784.07],[118731.71,452771.25]]]}},
{"type":"Feature","properties":{"kind":"Existing paving"},"geometry":{"type":"Polygon","coordinates":[[[118685.56,452824.67],[118700.11,452828.3],[118702.29,452819.56],[118708.11,452821.01],[118705.93,452829.75],[118724.45,452834.0],[118714.3,452877.18],[118674.06,452868.18],[118685.56,452824.67]]]}},
{"type":"Feature","properties":{"kind":"Existing building","name":"Middenweg 14"},"geometry":{"type":"Polygon","coordinates":[[[118687.5,452829.27],[118699.14,452832.18],[118697.45,452838.97],[118703.27,452840.42],[118701.09,452849.15],[118683.63,452844.8],[118687.5,452829.27]]]}},
{"type":"Feature","properties":{"kind":"Existing building"},"geometry":{"type":"Polygon","coordinates":[[[118682.66,452852.8],[118700.14,452857.16],[118697.24,452868.81],[118679.76,452864.45],[118682.66,452852.8]]]}},
{"type":"Feature","properties":{"kind":"Existing building"},"geometry":{"type":"Polygon","coordinates":[[[118712.49,452836.53],[118720.25,452838.47],[118716.61,452853.04],[118708.85,452851.11],[118712.49,452836.53]]]}},
{"type":"Feature","properties":{"kind":"Existing paving"},"geometry":{"type":"Polygon","coordinates":[[[118743.31,452839.07],[118757.87,452842.7],[118760.05,452833.96],[118765.87,452835.42],[118763.69,452844.15],[118781.92,452849.56],[118770.72,452891.25],[118732.91,452882.85],[118743.31,452839.07]]]}},
{"type":"Feature","properties":{"kind":"Existing building","name":"Middenweg 15"},"geometry":{"type":"Polygon","coordinates":[[[118745.26,452843.67],[118756.9,452846.58],[118755.21,452853.37],[118761.03,452854.82],[118758.85,452863.55],[118741.39,452859.2],[118745.26,452843.67]]]}},
{"type":"Feature","properties":{"kind":"Existing building"},"geometry":{"type":"Polygon","coordinates":[[[118740.42,452867.2],[118763.42,452872.94],[118760.51,452884.58],[118737.52,452878.85],[118740.42,452867.2]]]}},
{"type":"Feature","properties":{"kind":"Existing building"},"geometry":{"type":"Polygon","coordinates":[[[118770.24,452850.94],[118778.01,452852.87],[118774.87,452865.45],[118767.11,452863.51],[118770.24,452850.94]]]}},
{"type":"Feature","properties":{"kind":"Existing paving"},"geometry":{"type":"Polygon","coordinates":[[[118920.64,452883.28],[118935.19,452886.91],[118937.37,452878.18],[118943.19,452879.63],[118941.02,452888.36],[118959.4,452893.17],[118949.31,452935.77],[118909.7,452926.93],[118920.64,452883.28]]]}},
{"type":"Feature","properties":{"kind":"Existing building","name":"Middenweg 16"},"geometry":{"type":"Polygon","coordinates":[[[118922.58,452887.89],[118934.23,452890.79],[118932.53,452897.58],[118938.36,452899.03],[118936.18,452907.77],[118918.71,452903.41],[118922.58,452887.89]]]}},
{"type":"Feature","properties":{"kind":"Existing building"},"geometry":{"type":"Polygon","coordinates":[[[118917.75,452911.42],[118938.83,452916.67],[118935.92,452928.32],[118914.84,452923.06],[118917.75,452911.42]]]}},
{"type":"Feature","properties":{"kind":"Existing building"},"geometry":{"type":"Polygon","coordinates":[[[118947.57,452895.15],[118955.33,452897.08],[118951.59,452912.11],[118943.82,452910.17],[118947.57,452895.15]]]}},
{"type":"Feature","properties":{"kind":"Existing paving"},"geometry":{"type":"Polygon","coordinates":[[[118985.47,452899.44],[119000.02,452903.07],[119002.2,452894.34],[119008.02,452895.79],[119005.84,452904.52],[119024.32,452908.97],[119013.02,452951.66],[118974.51,452943.09],[118985.47,452899.44]]]}},
{"type":"Feature","properties":{"kind":"Existing building","name":"Middenweg 17"},"geometry":{"type":"Polygon","coordinates":[[[118987.41,452904.05],[118999.05,452906.95],[118997.36,452913.75],[119003.18,452915.2],[119001.0,452923.93],[118983.54,452919.57],[118987.41,452904.05]]]}},
{"type":"Feature","properties":{"kind":"Existing building"},"geometry":{"type":"Polygon","coordinates":[[[118982.57,452927.58],[119004.4,452933.02],[119001.5,452944.67],[118979.67,452939.22],[118982.57,452927.58]]]}},
{"type":"Feature","properties":{"kind":"Existing building"},"geometry":{"type":"Polygon","coordinates":[[[119012.4,452911.31],[119020.16,452913.25],[119016.0,452929.91],[119008.24,452927.97],[119012.4,452911.31]]]}},
{"type":"Feature","properties":{"kind":"Existing paving"},"geometry":{"type":"Polygon","coordinates":[[[119065.82,452849.39],[119104.63,452859.07],[119093.61,452903.73],[119076.12,452899.02],[119073.61,452904.93],[119067.79,452903.48],[119069.24,452897.66],[119054.39,452892.92],[119065.82,452849.39]]]}},
{"type":"Feature","properties":{"kind":"Existing building","name":"Middenweg 18"},"geometry":{"type":"Polygon","coordinates":[[[119067.03,452852.79],[119090.32,452858.6],[119084.99,452879.94],[119061.71,452874.14],[119067.03,452852.79]],[[119072.13,452861.27],[119081.83,452863.69],[119079.9,452871.46],[119070.19,452869.04],[119072.13,452861.27]]]}},
{"type":"Feature","properties":{"kind":"Existing building"},"geometry":{"type":"Polygon","coordinates":[[[119062.92,452877.53],[119085.53,452883.17],[119082.63,452894.81],[119060.02,452889.17],[119062.92,452877.53]]]}},
{"type":"Feature","properties":{"kind":"Existing building"},"geometry":{"type":"Polygon","coordinates":[[[119092.74,452861.26],[119100.51,452863.2],[119096.66,452878.63],[119088.9,452876.7],[119092.74,452861.26]]]}},
{"type":"Feature","properties":{"kind":"Existing paving"},"geometry":{"type":"Polygon","coordinates":[[[119042.12,452913.57],[119056.67,452917.2],[119058.85,452908.46],[119064.67,452909.92],[119062.49,452918.65],[119080.84,452923.61],[119071.25,452966.18],[119031.02,452957.18],[119042.12,452913.57]]]}},
{"type":"Feature","properties":{"kind":"Existing building","name":"Middenweg 19"},"geometry":{"type":"Polygon","coordinates":[[[119044.06,452918.17],[119055.7,452921.08],[119054.01,452927.87],[119059.83,452929.32],[119057.65,452938.05],[119040.19,452933.7],[119044.06,452918.17]]]}},
{"type":"Feature","properties":{"kind":"Existing building"},"geometry":{"type":"Polygon","coordinates":[[[119039.22,452941.7],[119064.83,452948.09],[119061.92,452959.73],[119036.32,452953.35],[119039.22,452941.7]]]}},
{"type":"Feature","properties":{"kind":"Existing building"},"geometry":{"type":"Polygon","coordinates":[[[119069.05,452925.43],[119076.81,452927.37],[119073.54,452940.46],[119065.78,452938.53],[119069.05,452925.43]]]}},
{"type":"Feature","properties":{"kind":"Existing paving"},"geometry":{"type":"Polygon","coordinates":[[[119122.65,452863.56],[119161.46,452873.24],[119151.04,452918.05],[119133.01,452912.95],[119130.45,452919.1],[119124.62,452917.65],[119126.07,452911.83],[119111.46,452907.15],[119122.65,452863.56]]]}},
{"type":"Feature","properties":{"kind":"Existing building","name":"Middenweg 20"},"geometry":{"type":"Polygon","coordinates":[[[119124.59,452868.17],[119136.24,452871.07],[119134.54,452877.87],[119140.36,452879.32],[119138.19,452888.05],[119120.72,452883.7],[119124.59,452868.17]]]}},
{"type":"Feature","properties":{"kind":"Existing building"},"geometry":{"type":"Polygon","coordinates":[[[119119.76,452891.7],[119145.8,452898.19],[119142.9,452909.84],[119116.85,452903.34],[119119.76,452891.7]]]}},
{"type":"Feature","properties":{"kind":"Existing building"},"geometry":{"type":"Polygon","coordinates":[[[119149.58,452875.43],[119157.34,452877.37],[119154.79,452887.58],[119147.03,452885.64],[119149.58,452875.43]]]}},
{"type":"Feature","properties":{"kind":"Existing paving"},"geometry":{"type":"Polygon","coordinates":[[[119102.84,452928.71],[119117.4,452932.34],[119119.57,452923.6],[119125.39,452925.06],[119123.22,452933.79],[119141.66,452938.34],[119131.48,452981.2],[119092.21,452972.43],[119102.84,452928.71]]]}},
{"type":"Feature","properties":{"kind":"Existing building","name":"Middenweg 21"},"geometry":{"type":"Polygon","coordinates":[[[119104.78,452933.31],[119116.43,452936.22],[119114.73,452943.01],[119120.56,452944.46],[119118.38,452953.19],[119100.91,452948.84],[119104.78,452933.31]]]}},
{"type":"Feature","properties":{"kind":"Existing building"},"geometry":{"type":"Polygon","coordinates":[[[119099.95,452956.84],[119125.47,452963.21],[119122.56,452974.85],[119097.05,452968.49],[119099.95,452956.84]]]}},
{"type":"Feature","properties":{"kind":"Existing building"},"geometry":{"type":"Polygon","coordinates":[[[119129.77,452940.58],[119137.53,452942.51],[119133.82,452957.41],[119126.05,452955.48],[119129.77,452940.58]]]}},
{"type":"Feature","properties":{"kind":"Existing paving"},"geometry":{"type":"Polygon","coordinates":[[[119176.49,452876.99],[119215.31,452886.67],[119203.35,452931.09],[119186.94,452926.05],[119184.29,452932.53],[119178.47,452931.07],[119179.92,452925.25],[119165.47,452920.62],[119176.49,452876.99]]]}},
{"type":"Feature","properties":{"kind":"Existing building","name":"Middenweg 22"},"geometry":{"type":"Polygon","coordinates":[[[119178.44,452881.6],[119190.08,452884.5],[119188.39,452891.29],[119194.21,452892.74],[119192.03,452901.48],[119174.57,452897.12],[119178.44,452881.6]]]}},
{"type":"Feature","properties":{"kind":"Existing building"},"geometry":{"type":"Polygon","coordinates":[[[119173.6,452905.13],[119190.36,452909.3],[119187.46,452920.95],[119170.7,452916.77],[119173.6,452905.13]]]}},
{"type":"Feature","properties":{"kind":"Existing building"},"geometry":{"type":"Polygon","coordinates":[[[119203.42,452888.86],[119211.19,452890.79],[119207.75,452904.58],[119199.99,452902.64],[119203.42,452888.86]]]}},
{"type":"Feature","properties":{"kind":"Existing paving"},"geometry":{"type":"Polygon","coordinates":[[[119166.17,452944.5],[119180.72,452948.13],[119182.9,452939.39],[119188.72,452940.84],[119186.54,452949.58],[119205.12,452953.6],[119195.02,452997.04],[119155.11,452988.12],[119166.17,452944.5]]]}},
{"type":"Feature","properties":{"kind":"Existing building","name":"Middenweg 23"},"geometry":{"type":"Polygon","coordinates":[[[119168.11,452949.1],[119179.75,452952.01],[119178.06,452958.8],[119183.88,452960.25],[119181.7,452968.98],[119164.24,452964.63],[119168.11,452949.1]]]}},
{"type":"Feature","properties":{"kind":"Existing building"},"geometry":{"type":"Polygon","coordinates":[[[119163.27,452972.63],[119189.08,452979.07],[119186.18,452990.71],[119160.37,452984.28],[119163.27,452972.63]]]}},
{"type":"Feature","properties":{"kind":"Existing building"},"geometry":{"type":"Polygon","coordinates":[[[119193.1,452956.36],[119200.86,452958.3],[119197.75,452970.78],[119189.98,452968.84],[119193.1,452956.36]]]}},
{"type":"Feature","properties":{"kind":"Existing paving"},"geometry":{"type":"Polygon","coordinates":[[[119242.65,452893.49],[119281.46,452903.16],[119270.42,452947.82],[119252.99,452942.98],[119250.45,452949.02],[119244.63,452947.57],[119246.08,452941.75],[119232.31,452937.28],[119242.65,452893.49]]]}},
{"type":"Feature","properties":{"kind":"Existing building","name":"Middenweg 24"},"geometry":{"type":"Polygon","coordinates":[[[119244.6,452898.09],[119256.24,452901.0],[119254.55,452907.79],[119260.37,452909.24],[119258.19,452917.97],[119240.73,452913.62],[119244.6,452898.09]]]}},
{"type":"Feature","properties":{"kind":"Existing building"},"geometry":{"type":"Polygon","coordinates":[[[119239.76,452921.62],[119256.29,452925.74],[119253.39,452937.39],[119236.86,452933.26],[119239.76,452921.62]]]}},
{"type":"Feature","properties":{"kind":"Existing building"},"geometry":{"type":"Polygon","coordinates":[[[119269.58,452905.35],[119277.34,452907.29],[119274.44,452918.93],[119266.68,452916.99],[119269.58,452905.35]]]}},
{"type":"Feature","properties":{"kind":"Existing paving"},"geometry":{"type":"Polygon","coordinates":[[[119223.3,452958.74],[119237.85,452962.37],[119240.03,452953.64],[119245.85,452955.09],[119243.67,452963.82],[119261.93,452969.16],[119251.47,453011.11],[119211.51,453002.18],[119223.3,452958.74]]]}},
{"type":"Feature","properties":{"kind":"Existing building","name":"Middenweg 25"},"geometry":{"type":"Polygon","coordinates":[[[119225.24,452963.35],[119236.89,452966.25],[119235.19,452973.04],[119241.01,452974.5],[119238.84,452983.23],[119221.37,452978.87],[119225.24,452963.35]]]}},
{"type":"Feature","properties":{"kind":"Existing building"},"geometry":{"type":"Polygon","coordinates":[[[119220.41,452986.88],[119239.8,452991.71],[119236.9,453003.36],[119217.5,452998.52],[119220.41,452986.88]]]}},
{"type":"Feature","properties":{"kind":"Existing building"},"geometry":{"type":"Polygon","coordinates":[[[119250.23,452970.61],[119257.99,452972.54],[119254.39,452986.98],[119246.63,452985.04],[119250.23,452970.61]]]}},
{"type":"Feature","properties":{"kind":"Existing paving"},"geometry":{"type":"Polygon","coordinates":[[[119304.64,452908.94],[119343.46,452918.62],[119331.57,452963.06],[119314.73,452959.44],[119312.44,452964.48],[119306.62,452963.03],[119308.07,452957.2],[119293.54,452952.55],[119304.64,452908.94]]]}},
{"type":"Feature","properties":{"kind":"Existing building","name":"Middenweg 26"},"geometry":{"type":"Polygon","coordinates":[[[119306.59,452913.55],[119318.23,452916.45],[119316.54,452923.24],[119322.36,452924.69],[119320.18,452933.43],[119302.72,452929.07],[119306.59,452913.55]]]}},
{"type":"Feature","properties":{"kind":"Existing building"},"geometry":{"type":"Polygon","coordinates":[[[119301.75,452937.08],[119323.33,452942.46],[119320.43,452954.1],[119298.85,452948.72],[119301.75,452937.08]]]}},
{"type":"Feature","properties":{"kind":"Existing building"},"geometry":{"type":"Polygon","coordinates":[[[119331.57,452920.81],[119339.33,452922.74],[119336.1,452935.72],[119328.34,452933.78],[119331.57,452920.81]]]}},
{"type":"Feature","properties":{"kind":"Existing paving"},"geometry":{"type":"Polygon","coordinates":[[[119284.6,452974.03],[119299.15,452977.65],[119301.33,452968.92],[119307.15,452970.37],[119304.98,452979.11],[119323.17,452984.65],[119313.58,453026.6],[119274.52,453017.89],[119284.6,452974.03]]]}},
{"type":"Feature","properties":{"kind":"Existing building","name":"Middenweg 27"},"geometry":{"type":"Polygon","coordinates":[[[119285.81,452977.42],[119309.1,452983.23],[119303.78,453004.57],[119280.49,452998.77],[119285.81,452977.42]],[[119290.91,452985.91],[119300.62,452988.32],[119298.68,452996.09],[119288.98,452993.67],[119290.91,452985.91]]]}},
{"type":"Feature","properties":{"kind":"Existing building"},"geometry":{"type":"Polygon","coordinates":[[[119281.71,453002.16],[119305.34,453008.05],[119302.44,453019.7],[119278.8,453013.8],[119281.71,453002.16]]]}},
{"type":"Feature","properties":{"kind":"Existing building"},"geometry":{"type":"Polygon","coordinates":[[[119311.53,452985.89],[119319.29,452987.83],[119315.52,453002.97],[119307.75,453001.03],[119311.53,452985.89]]]}},
{"type":"Feature","properties":{"kind":"Existing paving"},"geometry":{"type":"Polygon","coordinates":[[[119358.33,452922.33],[119397.14,452932.0],[119385.11,452976.41],[119368.39,452972.92],[119366.12,452977.86],[119360.3,452976.41],[119361.75,452970.59],[119347.78,452966.07],[119358.33,452922.33]]]}},
{"type":"Feature","properties":{"kind":"Existing building","name":"Middenweg 28"},"geometry":{"type":"Polygon","coordinates":[[[119360.27,452926.93],[119371.91,452929.84],[119370.22,452936.63],[119376.04,452938.08],[119373.87,452946.81],[119356.4,452942.46],[119360.27,452926.93]]]}},
{"type":"Feature","properties":{"kind":"Existing building"},"geometry":{"type":"Polygon","coordinates":[[[119355.43,452950.46],[119378.05,452956.1],[119375.15,452967.74],[119352.53,452962.11],[119355.43,452950.46]]]}},
{"type":"Feature","properties":{"kind":"Existing building"},"geometry":{"type":"Polygon","coordinates":[[[119385.26,452934.19],[119393.02,452936.13],[119389.99,452948.26],[119382.23,452946.32],[119385.26,452934.19]]]}},
{"type":"Feature","properties":{"kind":"Existing paving"},"geometry":{"type":"Polygon","coordinates":[[[119343.1,452988.61],[119357.65,452992.24],[119359.83,452983.51],[119365.65,452984.96],[119363.47,452993.69],[119381.7,452999.1],[119371.32,453041.0],[119331.28,453032.04],[119343.1,452988.61]]]}},
{"type":"Feature","properties":{"kind":"Existing building","name":"Middenweg 29"},"geometry":{"type":"Polygon","coordinates":[[[119345.04,452993.22],[119356.68,452996.12],[119354.99,453002.91],[119360.81,453004.36],[119358.63,453013.1],[119341.17,453008.74],[119345.04,452993.22]]]}},
{"type":"Feature","properties":{"kind":"Existing building"},"geometry":{"type":"Polygon","coordinates":[[[119340.2,453016.75],[119360.0,453021.68],[119357.1,453033.33],[119337.3,453028.39],[119340.2,453016.75]]]}},
{"type":"Feature","properties":{"kind":"Existing building"},"geometry":{"type":"Polygon","coordinates":[[[119370.02,453000.48],[119377.79,453002.41],[119374.69,453014.82],[119366.93,453012.89],[119370.02,453000.48]]]}},
{"type":"Feature","properties":{"kind":"Existing paving"},"geometry":{"type":"Polygon","coordinates":[[[119417.77,452937.15],[119456.58,452946.82],[119446.38,452991.69],[119427.79,452987.88],[119425.56,452992.68],[119419.74,452991.23],[119421.19,452985.41],[119407.49,452980.96],[119417.77,452937.15]]]}},
{"type":"Feature","properties":{"kind":"Existing building","name":"Middenweg 30"},"geometry":{"type":"Polygon","coordinates":[[[119419.71,452941.75],[119431.36,452944.66],[119429.66,452951.45],[119435.48,452952.9],[119433.31,452961.63],[119415.84,452957.28],[119419.71,452941.75]]]}},
{"type":"Feature","properties":{"kind":"Existing building"},"geometry":{"type":"Polygon","coordinates":[[[119414.88,452965.28],[119431.41,452969.41],[119428.51,452981.05],[119411.97,452976.93],[119414.88,452965.28]]]}},
{"type":"Feature","properties":{"kind":"Existing building"},"geometry":{"type":"Polygon","coordinates":[[[119444.7,452949.01],[119452.46,452950.95],[119449.23,452963.89],[119441.47,452961.96],[119444.7,452949.01]]]}},
{"type":"Feature","properties":{"kind":"Existing paving"},"geometry":{"type":"Polygon","coordinates":[[[119401.74,453003.23],[119416.3,453006.86],[119418.48,452998.13],[119424.3,452999.58],[119422.12,453008.31],[119440.45,453013.35],[119430.51,453055.75],[119391.42,453047.04],[119401.74,453003.23]]]}},
{"type":"Feature","properties":{"kind":"Existing building","name":"Middenweg 31"},"geometry":{"type":"Polygon","coordinates":[[[119403.69,453007.84],[119415.33,453010.74],[119413.64,453017.54],[119419.46,453018.99],[119417.28,453027.72],[119399.82,453023.36],[119403.69,453007.84]]]}},
{"type":"Feature","properties":{"kind":"Existing building"},"geometry":{"type":"Polygon","coordinates":[[[119398.85,453031.37],[119423.03,453037.4],[119420.13,453049.04],[119395.95,453043.01],[119398.85,453031.37]]]}},
{"type":"Feature","properties":{"kind":"Existing building"},"geometry":{"type":"Polygon","coordinates":[[[119428.67,453015.1],[119436.44,453017.04],[119433.78,453027.68],[119426.02,453025.74],[119428.67,453015.1]]]}},
{"type":"Feature","properties":{"kind":"Existing building"},"geometry":{"type":"Polygon","coordinates":[[[118873.35,452943.63],[118882.08,452945.81],[118878.7,452959.39],[118869.96,452957.22],[118873.35,452943.63]]]}},
{"type":"Feature","properties":{"kind":"Existing building"},"geometry":{"type":"Polygon","coordinates":[[[118847.15,452937.1],[118855.89,452939.28],[118852.5,452952.86],[118843.77,452950.69],[118847.15,452937.1]]]}},
{"type":"Feature","properties":{"kind":"Existing building"},"geometry":{"type":"Polygon","coordinates":[[[118867.06,452968.86],[118875.79,452971.04],[118872.41,452984.62],[118863.67,452982.44],[118867.06,452968.86]]]}},
{"type":"Feature","properties":{"kind":"Existing building"},"geometry":{"type":"Polygon","coordinates":[[[118840.86,452962.33],[118849.6,452964.51],[118846.21,452978.09],[118837.48,452975.91],[118840.86,452962.33]]]}},
{"type":"Feature","properties":{"kind":"Existing building"},"geometry":{"type":"Polygon","coordinates":[[[118860.77,452994.09],[118869.5,452996.27],[118866.12,453009.85],[118857.38,453007.67],[118860.77,452994.09]]]}},
{"type":"Feature","properties":{"kind":"Existing building"},"geometry":{"type":"Polygon","coordinates":[[[118834.57,452987.56],[118843.31,452989.73],[118839.92,453003.32],[118831.19,453001.14],[118834.57,452987.56]]]}},
{"type":"Feature","properties":{"kind":"Existing building"},"geometry":{"type":"Polygon","coordinates":[[[118854.48,453019.32],[118863.21,453021.49],[118859.83,453035.08],[118851.09,453032.9],[118854.48,453019.32]]]}},
{"type":"Feature","properties":{"kind":"Existing building"},"geometry":{"type":"Polygon","coordinates":[[[118828.28,453012.78],[118837.02,453014.96],[118833.63,453028.55],[118824.9,453026.37],[118828.28,453012.78]]]}},
{"type":"Feature","properties":{"kind":"Existing building"},"geometry":{"type":"Polygon","coordinates":[[[118836.1,453093.06],[118844.83,453095.24],[118841.44,453108.82],[118832.71,453106.64],[118836.1,453093.06]]]}},
{"type":"Feature","properties":{"kind":"Existing building"},"geometry":{"type":"Polygon","coordinates":[[[118809.9,453086.53],[118818.63,453088.7],[118815.24,453102.29],[118806.51,453100.11],[118809.9,453086.53]]]}},
{"type":"Feature","properties":{"kind":"Existing building"},"geometry":{"type":"Polygon","coordinates":[[[118829.81,453118.29],[118838.54,453120.46],[118835.15,453134.05],[118826.42,453131.87],[118829.81,453118.29]]]}},
{"type":"Feature","properties":{"kind":"Existing building"},"geometry":{"type":"Polygon","coordinates":[[[118803.61,453111.75],[118812.34,453113.93],[118808.95,453127.52],[118800.22,453125.34],[118803.61,453111.75]]]}}
]}

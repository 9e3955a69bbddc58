station,date,up_mm
DALE,2024-01-01,2.5
DALE,2024-01-02,3.5
DALE,2024-01-03,-0.7
DALE,2024-01-04,0.8
DALE,2024-01-05,-1.0
DALE,2024-01-06,0.5
DALE,2024-01-07,0.7
DALE,2024-01-08,-1.4
DALE,2024-01-09,3.7
DALE,2024-01-10,-1.3
DALE,2024-01-11,5.7
DALE,2024-01-12,1.7
DALE,2024-01-13,1.9
DALE,2024-01-14,1.7
DALE,2024-01-15,-3.7
DALE,2024-01-16,-2.1
DALE,2024-01-17,1.0
DALE,2024-01-18,0.4
DALE,2024-01-19,-2.3
DALE,2024-01-20,1.1
DALE,2024-01-21,-1.6
DALE,2024-01-22,5.1
DALE,2024-01-23,-3.3
DALE,2024-01-24,-1.7
DALE,2024-01-25,-2.0
DALE,2024-01-26,8.2
DALE,2024-01-27,0.1
DALE,2024-01-28,-1.7
DALE,2024-01-29,-2.5
DALE,2024-01-30,-4.4
DALE,2024-01-31,-1.8
DALE,2024-02-01,4.3
DALE,2024-02-02,-5.5
DALE,2024-02-03,1.6
DALE,2024-02-04,-0.5
DALE,2024-02-05,-0.9
DALE,2024-02-06,5.6
DALE,2024-02-07,-0.2
DALE,2024-02-08,-0.3
DALE,2024-02-09,-0.6
DALE,2024-02-10,0.8
DALE,2024-02-11,0.7
DALE,2024-02-12,0.0
DALE,2024-02-13,3.0
DALE,2024-02-14,-3.6
DALE,2024-02-15,1.2
DALE,2024-02-16,1.6
DALE,2024-02-17,-1.8
DALE,2024-02-18,5.6
DALE,2024-02-19,-5.0
DALE,2024-02-20,0.2
DALE,2024-02-21,2.2
DALE,2024-02-22,-0.0
DALE,2024-02-23,0.3
DALE,2024-02-24,-6.8
DALE,2024-02-25,-3.0
DALE,2024-02-26,-3.3
DALE,2024-02-27,-3.0
DALE,2024-02-28,1.1
DALE,2024-02-29,-6.0
DALE,2024-03-01,-1.1
DALE,2024-03-02,0.8
DALE,2024-03-03,1.9
DALE,2024-03-04,0.8
DALE,2024-03-05,0.1
DALE,2024-03-06,0.0
DALE,2024-03-07,-0.4
DALE,2024-03-08,0.5
DALE,2024-03-09,1.4
DALE,2024-03-10,1.8
DALE,2024-03-11,4.2
DALE,2024-03-12,4.1
DALE,2024-03-13,-1.3
DALE,2024-03-14,0.1
DALE,2024-03-15,-0.5
DALE,2024-03-16,5.6
DALE,2024-03-17,3.5
DALE,2024-03-18,-1.1
DALE,2024-03-19,3.6
DALE,2024-03-20,0.6
DALE,2024-03-21,-0.8
DALE,2024-03-22,-2.2
DALE,2024-03-23,0.5
DALE,2024-03-24,-3.7
DALE,2024-03-25,0.9
DALE,2024-03-26,5.4
DALE,2024-03-27,1.9
DALE,2024-03-28,-5.2
DALE,2024-03-29,-2.8
DALE,2024-03-30,-0.3
DALE,2024-03-31,-0.4
DALE,2024-04-01,2.3
DALE,2024-04-02,-6.7
DALE,2024-04-03,2.3
DALE,2024-04-04,-1.4
DALE,2024-04-05,1.6
DALE,2024-04-06,1.2
DALE,2024-04-07,4.0
DALE,2024-04-08,-4.3
DALE,2024-04-09,0.6
DALE,2024-04-10,-3.5
DALE,2024-04-11,-5.6
DALE,2024-04-12,-1.9
DALE,2024-04-13,0.3
DALE,2024-04-14,2.5
DALE,2024-04-15,-7.6
DALE,2024-04-16,4.6
DALE,2024-04-17,-1.6
DALE,2024-04-18,3.8
DALE,2024-04-19,5.3
DALE,2024-04-20,3.9
DALE,2024-04-21,-7.5
DALE,2024-04-22,-1.5
DALE,2024-04-24,-0.5
DALE,2024-04-25,-6.9
DALE,2024-04-26,-1.2
DALE,2024-04-27,1.0
DALE,2024-04-28,-1.8
DALE,2024-04-29,0.2
DALE,2024-04-30,4.0
DALE,2024-05-01,4.5
DALE,2024-05-02,4.8
DALE,2024-05-03,-5.6
DALE,2024-05-04,-3.3
DALE,2024-05-05,-3.7
DALE,2024-05-06,-0.0
DALE,2024-05-08,0.1
DALE,2024-05-09,0.2
DALE,2024-05-10,-4.8
DALE,2024-05-11,0.8
DALE,2024-05-19,-3.8
DALE,2024-05-20,-0.4
DALE,2024-05-21,-2.1
DALE,2024-05-22,-0.8
DALE,2024-05-23,-3.8
DALE,2024-05-24,-0.2
DALE,2024-05-25,-3.9
DALE,2024-05-26,1.4
DALE,2024-05-27,-1.2
DALE,2024-05-28,-3.1
DALE,2024-05-29,4.3
DALE,2024-05-30,-1.7
DALE,2024-05-31,-0.2
DALE,2024-06-01,3.8
DALE,2024-06-02,1.0
DALE,2024-06-03,1.2
DALE,2024-06-04,0.1
DALE,2024-06-05,1.2
DALE,2024-06-06,1.4
DALE,2024-06-07,-1.0
DALE,2024-06-08,3.9
DALE,2024-06-09,4.9
DALE,2024-06-10,2.9
DALE,2024-06-11,-0.9
DALE,2024-06-12,0.9
DALE,2024-06-13,-1.5
DALE,2024-06-14,-1.1
DALE,2024-06-15,1.7
DALE,2024-06-16,3.8
DALE,2024-06-17,0.5
DALE,2024-06-19,-2.6
DALE,2024-06-20,-2.5
DALE,2024-06-21,1.9
DALE,2024-06-22,-7.8
DALE,2024-06-23,5.1
DALE,2024-06-24,1.3
DALE,2024-06-25,-5.8
DALE,2024-06-26,3.1
DALE,2024-06-27,4.0
DALE,2024-06-28,5.4
DALE,2024-06-29,0.9
DALE,2024-06-30,0.6
DALE,2024-07-01,6.4
DALE,2024-07-02,3.1
DALE,2024-07-03,5.1
DALE,2024-07-04,3.0
DALE,2024-07-05,-2.6
DALE,2024-07-06,0.8
DALE,2024-07-07,-0.2
DALE,2024-07-08,1.6
DALE,2024-07-09,1.4
DALE,2024-07-10,1.1
DALE,2024-07-11,-1.0
DALE,2024-07-12,2.4
DALE,2024-07-13,-1.9
DALE,2024-07-14,-0.0
DALE,2024-07-16,4.9
DALE,2024-07-17,0.5
DALE,2024-07-18,-6.9
HILL,2024-01-01,1.1
HILL,2024-01-02,-3.2
HILL,2024-01-03,1.4
HILL,2024-01-04,-4.6
HILL,2024-01-05,-0.2
HILL,2024-01-06,2.3
HILL,2024-01-07,-4.1
HILL,2024-01-08,-0.6
HILL,2024-01-09,0.8
HILL,2024-01-10,-0.1
HILL,2024-01-11,-2.3
HILL,2024-01-12,3.3
HILL,2024-01-13,-5.1
HILL,2024-01-14,0.1
HILL,2024-01-15,2.5
HILL,2024-01-16,-2.2
HILL,2024-01-17,0.8
HILL,2024-01-18,-2.1
HILL,2024-01-19,-0.7
HILL,2024-01-20,-0.1
HILL,2024-01-21,0.1
HILL,2024-01-22,-2.0
HILL,2024-01-23,-0.0
HILL,2024-01-25,2.6
HILL,2024-01-26,1.6
HILL,2024-01-27,-0.7
HILL,2024-01-28,2.1
HILL,2024-01-29,0.0
HILL,2024-01-30,-4.4
HILL,2024-01-31,-2.0
HILL,2024-02-01,1.7
HILL,2024-02-02,-0.7
HILL,2024-02-03,-4.3
HILL,2024-02-04,3.3
HILL,2024-02-05,-2.6
HILL,2024-02-06,2.3
HILL,2024-02-07,2.8
HILL,2024-02-08,1.9
HILL,2024-02-09,-5.3
HILL,2024-02-10,-0.3
HILL,2024-02-11,-1.0
HILL,2024-02-12,6.7
HILL,2024-02-13,8.5
HILL,2024-02-14,4.1
HILL,2024-02-15,8.1
HILL,2024-02-16,11.0
HILL,2024-02-17,12.8
HILL,2024-02-18,10.7
HILL,2024-02-19,15.9
HILL,2024-02-20,17.4
HILL,2024-02-21,16.9
HILL,2024-02-22,20.5
HILL,2024-02-23,20.4
HILL,2024-02-24,21.1
HILL,2024-02-25,25.7
HILL,2024-02-26,27.6
HILL,2024-02-27,24.7
HILL,2024-02-28,31.8
HILL,2024-02-29,33.8
HILL,2024-03-01,-51.8
HILL,2024-03-02,-50.0
HILL,2024-03-03,-50.4
HILL,2024-03-04,-50.7
HILL,2024-03-05,-48.3
HILL,2024-03-06,-43.7
HILL,2024-03-07,-40.2
HILL,2024-03-08,-41.4
HILL,2024-03-09,-35.3
HILL,2024-03-10,-36.6
HILL,2024-03-11,-37.7
HILL,2024-03-12,-33.1
HILL,2024-03-13,-31.2
HILL,2024-03-14,-26.8
HILL,2024-03-15,-27.5
HILL,2024-03-16,-27.9
HILL,2024-03-17,-22.3
HILL,2024-03-18,-27.3
HILL,2024-03-19,-23.3
HILL,2024-03-21,-19.3
HILL,2024-03-22,-18.3
HILL,2024-03-23,-14.6
HILL,2024-03-24,-14.5
HILL,2024-03-25,-13.1
HILL,2024-03-26,-36.0
HILL,2024-03-27,-64.3
HILL,2024-03-28,-68.1
HILL,2024-03-29,-63.0
HILL,2024-03-30,-66.6
HILL,2024-03-31,-64.1
HILL,2024-04-01,-59.7
HILL,2024-04-02,-59.0
HILL,2024-04-03,-55.7
HILL,2024-04-04,-57.1
HILL,2024-04-05,-53.5
HILL,2024-04-06,-50.3
HILL,2024-04-07,-49.8
HILL,2024-04-08,-53.7
HILL,2024-04-09,-52.8
HILL,2024-04-10,-48.1
HILL,2024-04-11,-49.8
HILL,2024-04-12,-41.9
HILL,2024-04-13,-35.3
HILL,2024-04-14,-38.1
HILL,2024-04-15,-40.0
HILL,2024-04-16,-34.9
HILL,2024-04-17,-35.7
HILL,2024-04-18,-29.4
HILL,2024-04-19,-33.6
HILL,2024-04-20,-29.5
HILL,2024-04-21,-26.1
HILL,2024-04-22,-29.4
HILL,2024-04-23,-22.5
HILL,2024-04-24,-24.3
HILL,2024-04-25,-20.3
HILL,2024-04-26,-19.5
HILL,2024-04-27,-19.6
HILL,2024-04-28,-13.9
HILL,2024-04-29,-18.8
HILL,2024-04-30,-13.0
HILL,2024-05-01,-13.6
HILL,2024-05-02,-10.5
HILL,2024-05-03,-7.3
HILL,2024-05-04,-5.7
HILL,2024-05-05,-6.1
HILL,2024-05-06,-2.7
HILL,2024-05-07,-10.4
HILL,2024-05-08,0.7
HILL,2024-05-09,0.6
HILL,2024-05-10,1.5
HILL,2024-05-11,-0.9
HILL,2024-05-20,-61.5
HILL,2024-05-21,-58.3
HILL,2024-05-22,-65.0
HILL,2024-05-23,-57.3
HILL,2024-05-24,-56.3
HILL,2024-05-25,-51.7
HILL,2024-05-26,-56.7
HILL,2024-05-27,-57.5
HILL,2024-05-28,-51.6
HILL,2024-05-29,-50.7
HILL,2024-05-30,-43.5
HILL,2024-05-31,-47.4
HILL,2024-06-01,-46.2
HILL,2024-06-02,-45.7
HILL,2024-06-03,-44.7
HILL,2024-06-04,-45.8
HILL,2024-06-05,-41.6
HILL,2024-06-07,-48.0
HILL,2024-06-08,-37.5
HILL,2024-06-09,-40.4
HILL,2024-06-10,-37.9
HILL,2024-06-11,-38.9
HILL,2024-06-12,-40.7
HILL,2024-06-13,-39.6
HILL,2024-06-14,-41.0
HILL,2024-06-15,-36.3
HILL,2024-06-16,-39.2
HILL,2024-06-17,-42.2
HILL,2024-06-18,-36.0
HILL,2024-06-19,-38.4
HILL,2024-06-20,-41.7
HILL,2024-06-21,-40.3
HILL,2024-06-22,-33.1
HILL,2024-06-23,-38.0
HILL,2024-06-24,-40.7
HILL,2024-06-25,-37.4
HILL,2024-06-26,-36.2
HILL,2024-06-27,-36.6
HILL,2024-06-28,-38.7
HILL,2024-06-29,-36.6
HILL,2024-06-30,-38.5
HILL,2024-07-01,-43.2
HILL,2024-07-02,-34.2
HILL,2024-07-03,-31.3
HILL,2024-07-04,-38.3
HILL,2024-07-05,-33.6
HILL,2024-07-06,-40.1
HILL,2024-07-07,-40.3
HILL,2024-07-08,-36.2
HILL,2024-07-09,-35.8
HILL,2024-07-10,-38.2
HILL,2024-07-11,-32.7
HILL,2024-07-12,-32.8
HILL,2024-07-13,-35.8
HILL,2024-07-14,-43.2
HILL,2024-07-15,-41.1
HILL,2024-07-16,-37.7
HILL,2024-07-17,-42.4
HILL,2024-07-18,-33.4
LAKE,2024-01-01,1.9
LAKE,2024-01-02,-4.7
LAKE,2024-01-03,6.2
LAKE,2024-01-04,2.6
LAKE,2024-01-05,2.2
LAKE,2024-01-06,-1.6
LAKE,2024-01-07,-1.7
LAKE,2024-01-08,-1.6
LAKE,2024-01-09,-0.0
LAKE,2024-01-10,0.3
LAKE,2024-01-11,-4.8
LAKE,2024-01-12,-5.4
LAKE,2024-01-13,-7.4
LAKE,2024-01-14,1.2
LAKE,2024-01-15,-0.0
LAKE,2024-01-16,3.2
LAKE,2024-01-17,2.2
LAKE,2024-01-18,4.9
LAKE,2024-01-19,0.6
LAKE,2024-01-20,-4.1
LAKE,2024-01-21,-3.4
LAKE,2024-01-22,4.0
LAKE,2024-01-23,0.0
LAKE,2024-01-24,-2.3
LAKE,2024-01-25,-2.5
LAKE,2024-01-26,-0.9
LAKE,2024-01-27,2.3
LAKE,2024-01-28,-0.2
LAKE,2024-01-29,-4.7
LAKE,2024-01-30,0.0
LAKE,2024-01-31,-3.6
LAKE,2024-02-01,2.1
LAKE,2024-02-02,2.5
LAKE,2024-02-03,-3.6
LAKE,2024-02-04,-1.1
LAKE,2024-02-05,3.7
LAKE,2024-02-06,0.7
LAKE,2024-02-07,2.1
LAKE,2024-02-08,2.9
LAKE,2024-02-09,-2.6
LAKE,2024-02-10,7.6
LAKE,2024-02-11,7.8
LAKE,2024-02-12,6.7
LAKE,2024-02-13,8.4
LAKE,2024-02-14,22.4
LAKE,2024-02-15,18.8
LAKE,2024-02-16,27.6
LAKE,2024-02-17,33.5
LAKE,2024-02-18,30.0
LAKE,2024-02-19,36.5
LAKE,2024-02-20,41.8
LAKE,2024-02-21,48.7
LAKE,2024-02-22,55.2
LAKE,2024-02-23,58.5
LAKE,2024-02-24,58.9
LAKE,2024-02-25,65.2
LAKE,2024-02-26,64.5
LAKE,2024-02-27,69.5
LAKE,2024-02-29,79.2
LAKE,2024-03-01,82.3
LAKE,2024-03-02,89.1
LAKE,2024-03-03,88.4
LAKE,2024-03-04,93.0
LAKE,2024-03-05,102.3
LAKE,2024-03-06,106.4
LAKE,2024-03-07,112.0
LAKE,2024-03-08,109.4
LAKE,2024-03-09,122.9
LAKE,2024-03-10,118.1
LAKE,2024-03-11,126.4
LAKE,2024-03-12,126.7
LAKE,2024-03-13,133.5
LAKE,2024-03-14,142.5
LAKE,2024-03-15,140.2
LAKE,2024-03-16,138.8
LAKE,2024-03-17,151.5
LAKE,2024-03-18,155.8
LAKE,2024-03-19,156.4
LAKE,2024-03-20,163.5
LAKE,2024-03-21,166.2
LAKE,2024-03-22,169.5
LAKE,2024-03-23,173.9
LAKE,2024-03-24,178.7
LAKE,2024-03-25,182.2
LAKE,2024-03-26,110.5
LAKE,2024-03-27,41.5
LAKE,2024-03-28,43.0
LAKE,2024-03-29,48.1
LAKE,2024-03-30,55.4
LAKE,2024-03-31,53.6
LAKE,2024-04-01,60.5
LAKE,2024-04-02,61.9
LAKE,2024-04-03,68.9
LAKE,2024-04-04,70.3
LAKE,2024-04-05,73.1
LAKE,2024-04-06,79.7
LAKE,2024-04-07,83.0
LAKE,2024-04-08,81.7
LAKE,2024-04-09,92.0
LAKE,2024-04-10,95.2
LAKE,2024-04-11,96.9
LAKE,2024-04-12,101.8
LAKE,2024-04-13,104.5
LAKE,2024-04-14,113.9
LAKE,2024-04-15,113.0
LAKE,2024-04-16,121.1
LAKE,2024-04-17,121.8
LAKE,2024-04-18,128.1
LAKE,2024-04-19,130.2
LAKE,2024-04-20,136.5
LAKE,2024-04-21,142.2
LAKE,2024-04-22,146.3
LAKE,2024-04-23,147.1
LAKE,2024-04-24,151.9
LAKE,2024-04-25,155.5
LAKE,2024-04-26,154.8
LAKE,2024-04-27,161.1
LAKE,2024-04-28,167.9
LAKE,2024-04-29,178.2
LAKE,2024-04-30,168.2
LAKE,2024-05-01,182.9
LAKE,2024-05-02,192.0
LAKE,2024-05-03,189.6
LAKE,2024-05-04,191.1
LAKE,2024-05-05,198.6
LAKE,2024-05-06,201.1
LAKE,2024-05-07,205.9
LAKE,2024-05-08,206.5
LAKE,2024-05-09,205.3
LAKE,2024-05-10,215.9
LAKE,2024-05-11,217.4
LAKE,2024-05-19,53.9
LAKE,2024-05-20,60.7
LAKE,2024-05-21,66.0
LAKE,2024-05-22,65.6
LAKE,2024-05-23,70.6
LAKE,2024-05-24,67.1
LAKE,2024-05-25,69.9
LAKE,2024-05-26,69.6
LAKE,2024-05-27,75.0
LAKE,2024-05-28,78.9
LAKE,2024-05-29,81.8
LAKE,2024-05-30,90.9
LAKE,2024-05-31,89.8
LAKE,2024-06-01,91.3
LAKE,2024-06-02,96.7
LAKE,2024-06-03,100.0
LAKE,2024-06-04,99.9
LAKE,2024-06-05,101.2
LAKE,2024-06-06,105.7
LAKE,2024-06-08,116.5
LAKE,2024-06-09,120.3
LAKE,2024-06-10,118.3
LAKE,2024-06-11,116.0
LAKE,2024-06-12,117.2
LAKE,2024-06-13,117.0
LAKE,2024-06-14,115.7
LAKE,2024-06-15,118.7
LAKE,2024-06-16,118.2
LAKE,2024-06-17,121.0
LAKE,2024-06-18,119.1
LAKE,2024-06-19,116.1
LAKE,2024-06-20,113.1
LAKE,2024-06-21,112.4
LAKE,2024-06-22,117.0
LAKE,2024-06-23,117.5
LAKE,2024-06-24,114.5
LAKE,2024-06-25,120.5
LAKE,2024-06-26,116.8
LAKE,2024-06-27,114.7
LAKE,2024-06-28,114.0
LAKE,2024-06-29,116.4
LAKE,2024-06-30,117.1
LAKE,2024-07-01,116.5
LAKE,2024-07-02,118.3
LAKE,2024-07-03,118.6
LAKE,2024-07-04,113.5
LAKE,2024-07-05,112.7
LAKE,2024-07-06,116.7
LAKE,2024-07-07,117.9
LAKE,2024-07-08,116.9
LAKE,2024-07-09,116.7
LAKE,2024-07-10,112.2
LAKE,2024-07-11,118.1
LAKE,2024-07-12,118.7
LAKE,2024-07-13,118.3
LAKE,2024-07-14,117.0
LAKE,2024-07-15,112.4
LAKE,2024-07-16,116.6
LAKE,2024-07-17,120.8
LAKE,2024-07-18,114.7
MOSS,2024-01-01,-0.3
MOSS,2024-01-02,1.3
MOSS,2024-01-04,6.0
MOSS,2024-01-05,-0.3
MOSS,2024-01-06,-7.2
MOSS,2024-01-07,2.0
MOSS,2024-01-08,-1.8
MOSS,2024-01-09,-3.1
MOSS,2024-01-10,-3.4
MOSS,2024-01-11,-5.6
MOSS,2024-01-12,1.1
MOSS,2024-01-13,-4.4
MOSS,2024-01-14,1.9
MOSS,2024-01-15,1.0
MOSS,2024-01-16,4.1
MOSS,2024-01-17,0.4
MOSS,2024-01-18,0.6
MOSS,2024-01-19,-0.9
MOSS,2024-01-20,1.4
MOSS,2024-01-21,-1.5
MOSS,2024-01-22,-4.0
MOSS,2024-01-23,3.7
MOSS,2024-01-24,1.6
MOSS,2024-01-25,2.7
MOSS,2024-01-26,-5.7
MOSS,2024-01-27,6.2
MOSS,2024-01-28,-3.7
MOSS,2024-01-29,0.6
MOSS,2024-01-30,0.5
MOSS,2024-01-31,-3.7
MOSS,2024-02-01,-4.2
MOSS,2024-02-02,1.1
MOSS,2024-02-03,0.8
MOSS,2024-02-04,-1.3
MOSS,2024-02-05,2.9
MOSS,2024-02-06,-1.0
MOSS,2024-02-07,4.7
MOSS,2024-02-08,3.5
MOSS,2024-02-09,-0.8
MOSS,2024-02-10,5.8
MOSS,2024-02-11,6.2
MOSS,2024-02-12,5.7
MOSS,2024-02-13,15.0
MOSS,2024-02-14,14.8
MOSS,2024-02-15,15.8
MOSS,2024-02-16,21.6
MOSS,2024-02-17,22.4
MOSS,2024-02-18,28.7
MOSS,2024-02-19,28.1
MOSS,2024-02-20,32.2
MOSS,2024-02-21,36.8
MOSS,2024-02-22,35.9
MOSS,2024-02-23,46.4
MOSS,2024-02-24,40.9
MOSS,2024-02-25,41.5
MOSS,2024-02-26,52.2
MOSS,2024-02-27,53.0
MOSS,2024-02-28,51.2
MOSS,2024-02-29,54.0
MOSS,2024-03-01,-25.2
MOSS,2024-03-02,-24.2
MOSS,2024-03-03,-20.0
MOSS,2024-03-04,-15.5
MOSS,2024-03-05,-19.5
MOSS,2024-03-06,-7.9
MOSS,2024-03-07,-14.3
MOSS,2024-03-08,-7.6
MOSS,2024-03-09,-5.3
MOSS,2024-03-10,1.2
MOSS,2024-03-11,-0.8
MOSS,2024-03-12,0.4
MOSS,2024-03-13,8.0
MOSS,2024-03-14,6.3
MOSS,2024-03-15,14.7
MOSS,2024-03-16,14.3
MOSS,2024-03-17,16.9
MOSS,2024-03-18,15.9
MOSS,2024-03-19,24.2
MOSS,2024-03-20,29.7
MOSS,2024-03-21,28.9
MOSS,2024-03-22,34.3
MOSS,2024-03-23,41.6
MOSS,2024-03-24,42.8
MOSS,2024-03-25,46.3
MOSS,2024-03-26,-8.5
MOSS,2024-03-27,-55.6
MOSS,2024-03-28,-50.2
MOSS,2024-03-29,-52.0
MOSS,2024-03-30,-48.1
MOSS,2024-03-31,-47.0
MOSS,2024-04-01,-46.3
MOSS,2024-04-02,-37.6
MOSS,2024-04-03,-34.2
MOSS,2024-04-04,-31.9
MOSS,2024-04-05,-33.5
MOSS,2024-04-06,-30.9
MOSS,2024-04-07,-25.2
MOSS,2024-04-08,-22.7
MOSS,2024-04-09,-25.2
MOSS,2024-04-10,-19.9
MOSS,2024-04-11,-17.6
MOSS,2024-04-12,-9.6
MOSS,2024-04-13,-7.6
MOSS,2024-04-14,-8.2
MOSS,2024-04-15,-5.5
MOSS,2024-04-16,-3.2
MOSS,2024-04-17,-0.3
MOSS,2024-04-18,6.4
MOSS,2024-04-19,11.4
MOSS,2024-04-20,2.1
MOSS,2024-04-21,13.5
MOSS,2024-04-22,18.6
MOSS,2024-04-23,23.0
MOSS,2024-04-24,24.6
MOSS,2024-04-25,26.5
MOSS,2024-04-26,22.7
MOSS,2024-04-27,29.5
MOSS,2024-04-28,26.4
MOSS,2024-04-29,39.3
MOSS,2024-04-30,34.2
MOSS,2024-05-01,44.2
MOSS,2024-05-02,43.2
MOSS,2024-05-03,47.4
MOSS,2024-05-04,52.5
MOSS,2024-05-05,52.5
MOSS,2024-05-06,53.6
MOSS,2024-05-07,59.7
MOSS,2024-05-08,64.0
MOSS,2024-05-09,62.0
MOSS,2024-05-10,64.6
MOSS,2024-05-11,70.3
MOSS,2024-05-19,-45.6
MOSS,2024-05-20,-49.1
MOSS,2024-05-21,-41.8
MOSS,2024-05-22,-33.3
MOSS,2024-05-23,-36.5
MOSS,2024-05-24,-41.7
MOSS,2024-05-25,-36.1
MOSS,2024-05-26,-33.0
MOSS,2024-05-27,-29.0
MOSS,2024-05-28,-30.2
MOSS,2024-05-29,-27.9
MOSS,2024-05-31,-21.1
MOSS,2024-06-01,-19.8
MOSS,2024-06-02,-15.3
MOSS,2024-06-03,-18.6
MOSS,2024-06-04,-16.9
MOSS,2024-06-05,-10.9
MOSS,2024-06-06,-10.2
MOSS,2024-06-07,-6.9
MOSS,2024-06-08,-6.8
MOSS,2024-06-09,-2.6
MOSS,2024-06-10,-3.1
MOSS,2024-06-11,-3.1
MOSS,2024-06-12,-1.7
MOSS,2024-06-13,-2.6
MOSS,2024-06-14,-5.8
MOSS,2024-06-15,-2.6
MOSS,2024-06-16,-4.9
MOSS,2024-06-17,-2.2
MOSS,2024-06-18,-7.5
MOSS,2024-06-19,-2.0
MOSS,2024-06-20,-4.8
MOSS,2024-06-21,-3.3
MOSS,2024-06-22,-6.3
MOSS,2024-06-23,-3.3
MOSS,2024-06-24,-0.9
MOSS,2024-06-25,0.0
MOSS,2024-06-26,-1.9
MOSS,2024-06-27,-6.8
MOSS,2024-06-28,-3.1
MOSS,2024-06-30,-6.9
MOSS,2024-07-01,-2.3
MOSS,2024-07-02,-5.3
MOSS,2024-07-03,-0.9
MOSS,2024-07-04,-5.9
MOSS,2024-07-05,-6.3
MOSS,2024-07-06,-6.0
MOSS,2024-07-07,-9.4
MOSS,2024-07-08,-6.5
MOSS,2024-07-09,-3.3
MOSS,2024-07-10,-3.9
MOSS,2024-07-11,-7.2
MOSS,2024-07-12,-5.4
MOSS,2024-07-13,-0.6
MOSS,2024-07-14,-2.3
MOSS,2024-07-15,0.0
MOSS,2024-07-16,-1.9
MOSS,2024-07-17,-5.3
MOSS,2024-07-18,-5.5
